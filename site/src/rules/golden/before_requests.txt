40 Indigo Bubble, 34 Indigo Conch, 34 Sky Miter: marge>11 otis>2 clem>3 juno>4 wren>6 pip>7: 13 of 18
43 Amber Auger, 40 Rose Turban, 38 Amber Wentletrap: duchess>12 otis>0 fitz>2 juno>5 fitz>4: 11 of 14
47 Jade Star Shell, 40 Rose Wentletrap, 40 Amber Miter: barnaby>16 clem>1 fitz>3 juno>4 pip>5: 11 of 15
49 Jade Miter, 41 Rose Star Shell, 37 Amber Moon Snail: otis>20 clem>0 fitz>1 juno>3 wren>4: 11 of 15
49 Indigo Murex, 39 Violet Crown, 47 Lemon Miter: duchess>21 marge>12 wren>11 pip>4: 9 of 14
51 Rose Whelk, 48 Coral Star Shell, 39 Coral Whelk: barnaby>25 clem>16 juno>0 pip>3 juno>2: 10 of 12
54 Rose Nerite, 46 Lemon Crown, 46 Coral Conch, 36 Jade Turban: marge>29 clem>12 fitz>16 juno>1 pip>2: 11 of 15
55 Lemon Star Shell, 54 Jade Nerite, 51 Violet Bubble, 36 Jade Turban: pip>0: 2 of 12
57 Sky Wentletrap, 53 Coral Wentletrap, 50 Indigo Miter: barnaby>34 clem>25 wren>12: 7 of 7
58 Jade Wentletrap, 54 Lemon Whelk, 54 Rose Moon Snail: barnaby>38 marge>34 fitz>29 juno>16: 8 of 9
60 Violet Wentletrap, 60 Sky Murex, 57 Coral Auger: duchess>39 otis>21: 4 of 14
64 Rose Crown, 59 Violet Whelk, 55 Jade Conch: barnaby>43 clem>38 wren>25 pip>12: 8 of 10
41 Rose Moon Snail, 37 Rose Murex, 26 Indigo Murex: juno>11 wren>6 pip>7: 9 of 18
41 Lemon Moon Snail, 41 Violet Moon Snail, 42 Amber Star Shell: duchess>12 marge>0 clem>2 fitz>4: 10 of 13
43 Violet Auger, 39 Sky Star Shell, 40 Jade Moon Snail: marge>16 otis>0 fitz>3 wren>4 pip>6: 11 of 14
47 Indigo Crown, 40 Indigo Conch, 36 Coral Moon Snail: clem>20 fitz>2 juno>3 pip>11 pip>5: 10 of 15
47 Lemon Bubble, 45 Jade Nerite, 46 Violet Nerite, 26 Indigo Murex: duchess>23 otis>12: 7 of 13
50 Amber Turban, 45 Rose Nerite, 42 Jade Star Shell: marge>25 clem>16 fitz>20 juno>2 pip>3: 10 of 14
53 Amber Miter, 47 Sky Auger, 48 Lemon Conch: barnaby>29 juno>1 wren>2 juno>0 wren>1 pip>2: 8 of 16
52 Sky Turban, 54 Jade Auger, 52 Coral Star Shell: duchess>30 otis>23 fitz>12 pip>20: 9 of 10
55 Violet Crown, 52 Sky Conch, 54 Amber Conch: marge>34 clem>25 wren>16: 7 of 13
57 Rose Turban, 54 Indigo Moon Snail, 50 Sky Murex: otis>38 fitz>23 juno>12: 7 of 10
59 Lemon Whelk, 57 Indigo Star Shell, 52 Amber Murex: duchess>39 fitz>30 juno>23 wren>12: 8 of 8
62 Lemon Auger, 60 Amber Wentletrap, 56 Amber Moon Snail: barnaby>43 juno>29 wren>23 pip>12: 10 of 12
40 Rose Turban, 34 Violet Turban, 40 Coral Auger: duchess>9 barnaby>0 marge>1 otis>2 clem>3 juno>4 wren>6 pip>7: 17 of 18
42 Sky Bubble, 38 Jade Star Shell, 37 Indigo Murex: barnaby>13 marge>0: 8 of 15
42 Jade Moon Snail, 42 Indigo Star Shell, 37 Lemon Murex: otis>17 fitz>2 wren>5: 7 of 18
47 Sky Wentletrap, 43 Sky Murex, 39 Amber Moon Snail: duchess>18 marge>9 otis>0 clem>17 clem>1: 11 of 15
50 Violet Murex, 45 Coral Star Shell, 48 Rose Miter, 37 Lemon Murex: clem>17 fitz>1 juno>2 wren>4 pip>5: 10 of 14
51 Amber Murex, 45 Indigo Crown, 41 Amber Star Shell: otis>26 fitz>0 wren>1 pip>4 wren>3: 9 of 14
53 Rose Whelk, 49 Coral Crown, 46 Jade Auger, 34 Coral Miter: marge>28 fitz>9 juno>0 wren>2 pip>3: 10 of 12
54 Coral Wentletrap, 51 Lemon Crown, 46 Violet Auger, 34 Coral Miter: barnaby>32 wren>13 pip>2: 9 of 13
57 Coral Moon Snail, 53 Amber Whelk, 56 Sky Nerite, 34 Coral Miter: pip>1: 3 of 11
58 Amber Wentletrap, 53 Violet Whelk, 56 Coral Conch: duchess>36 clem>18 pip>17: 7 of 8
61 Jade Bubble, 59 Amber Miter, 51 Rose Nerite: marge>40 otis>28 wren>26: 7 of 10
62 Amber Nerite, 61 Jade Crown, 62 Amber Turban: duchess>44 barnaby>36 juno>32: 6 of 8
40 Rose Wentletrap, 34 Jade Whelk, 30 Jade Auger: marge>10 otis>2 clem>3 juno>4 wren>6 pip>7: 13 of 18
43 Violet Wentletrap, 35 Sky Miter, 42 Coral Turban: duchess>14 marge>0 otis>10 fitz>2 juno>5 fitz>4: 12 of 15
43 Coral Whelk, 40 Amber Murex, 36 Coral Moon Snail: barnaby>15 clem>1 fitz>3 juno>4 wren>5 pip>6: 12 of 16
49 Indigo Nerite, 41 Rose Star Shell, 43 Coral Bubble: marge>19 fitz>2 juno>3 wren>4 pip>5: 12 of 16
49 Violet Bubble, 44 Lemon Star Shell, 38 Coral Auger: clem>23 fitz>1 juno>2 wren>3 pip>4: 11 of 17
51 Indigo Murex, 45 Violet Auger, 37 Amber Conch: duchess>24 otis>14 juno>10 wren>2 pip>3 juno>0: 11 of 11
53 Violet Conch, 49 Sky Bubble, 54 Rose Bubble, 34 Jade Whelk: barnaby>29 clem>15 fitz>23 wren>1 pip>2: 11 of 12
53 Coral Wentletrap, 49 Violet Murex, 54 Sky Whelk, 34 Jade Whelk: pip>10: 4 of 13
56 Sky Turban, 50 Coral Conch, 50 Lemon Nerite: duchess>33 marge>24 juno>19: 8 of 10
58 Sky Nerite, 54 Lemon Bubble, 52 Amber Moon Snail: marge>37 otis>24 wren>14: 6 of 8
64 Indigo Moon Snail, 56 Indigo Star Shell, 56 Violet Turban: otis>41 clem>24 wren>15 pip>14: 9 of 12
62 Lemon Turban, 57 Indigo Crown, 61 Lemon Conch: duchess>42 marge>33: 6 of 9
40 Coral Wentletrap, 36 Coral Bubble, 33 Rose Star Shell: marge>11 otis>2 clem>3 juno>4 wren>6 pip>7: 13 of 18
44 Amber Nerite, 38 Amber Star Shell, 39 Violet Moon Snail: duchess>12 marge>0 clem>11: 9 of 14
44 Indigo Murex, 39 Violet Conch, 39 Amber Auger: barnaby>16 otis>1 fitz>2: 9 of 15
48 Sky Wentletrap, 39 Jade Murex, 41 Jade Nerite, 23 Amber Crown: duchess>18 barnaby>12 marge>16 otis>0 juno>1 wren>4: 13 of 16
51 Violet Nerite, 43 Sky Whelk, 41 Sky Turban, 23 Amber Crown: marge>22 otis>16 juno>0 fitz>1 juno>2: 10 of 16
50 Rose Auger, 46 Jade Conch, 51 Violet Murex, 23 Amber Crown: duchess>26 barnaby>18 marge>12 otis>22 fitz>16 juno>1 wren>2 pip>4 wren>3: 16 of 16
54 Coral Whelk, 47 Rose Turban, 52 Rose Nerite, 31 Sky Moon Snail: wren>2: 4 of 17
56 Lemon Star Shell, 54 Violet Bubble, 57 Jade Bubble, 29 Lemon Wentletrap: duchess>30 marge>26 clem>12 pip>11: 8 of 12
59 Violet Wentletrap, 56 Coral Star Shell, 49 Indigo Conch, 36 Jade Turban: barnaby>34 otis>18 fitz>22 juno>16 pip>1: 11 of 13
64 Lemon Miter, 54 Amber Turban, 50 Violet Crown, 36 Jade Turban: otis>38 fitz>18 juno>22 wren>16: 10 of 16
64 Indigo Bubble, 58 Jade Miter, 54 Amber Moon Snail, 36 Jade Turban: : 2 of 13
65 Violet Auger, 58 Indigo Wentletrap, 63 Sky Auger: marge>43 fitz>26 juno>18 wren>22 pip>16: 10 of 12
