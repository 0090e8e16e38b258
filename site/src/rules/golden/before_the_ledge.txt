40 Indigo Bubble, 34 Indigo Conch, 34 Sky Miter: marge>11 otis>2 clem>3 juno>4 wren>6 pip>7: 13 of 18
43 Amber Auger, 40 Rose Turban, 38 Amber Wentletrap: duchess>12 otis>0 fitz>2 juno>5 fitz>4: 11 of 14
47 Jade Star Shell, 40 Rose Wentletrap, 40 Amber Miter, 31 Sky Moon Snail: barnaby>17 clem>1 fitz>3 juno>4 pip>5: 11 of 15
49 Jade Miter, 41 Rose Star Shell, 37 Amber Moon Snail, 31 Sky Moon Snail: juno>2 wren>4: 6 of 15
50 Violet Turban, 42 Lemon Turban, 42 Amber Conch: duchess>21 marge>12 fitz>11 wren>3 pip>4: 11 of 11
51 Coral Crown, 42 Coral Auger, 43 Amber Star Shell: otis>25 fitz>0 juno>11 wren>2: 10 of 15
54 Jade Wentletrap, 46 Lemon Crown, 46 Rose Crown, 29 Lemon Wentletrap: barnaby>29 clem>17 wren>1 pip>2: 8 of 12
55 Lemon Star Shell, 52 Indigo Nerite, 51 Coral Nerite: duchess>30 barnaby>21 otis>29 fitz>25: 9 of 10
59 Amber Nerite, 50 Sky Conch, 53 Violet Whelk, 36 Jade Turban: duchess>33 marge>30 juno>12 pip>11: 8 of 12
62 Lemon Whelk, 54 Rose Moon Snail, 55 Rose Auger, 36 Jade Turban: barnaby>37 otis>21 fitz>29 wren>25: 10 of 13
66 Jade Murex, 54 Sky Whelk, 55 Lemon Moon Snail: duchess>39 barnaby>33 otis>37 fitz>21 clem>29 pip>17: 13 of 15
68 Lemon Conch, 61 Jade Bubble, 59 Violet Moon Snail: marge>43 otis>30 fitz>37 clem>21 pip>29: 12 of 14
41 Rose Moon Snail, 37 Rose Murex, 26 Indigo Murex: juno>11 wren>6 pip>7: 9 of 18
41 Lemon Moon Snail, 41 Violet Moon Snail, 42 Amber Star Shell: duchess>12 marge>0 clem>2 fitz>4: 10 of 13
43 Violet Auger, 39 Sky Star Shell, 40 Jade Moon Snail, 23 Amber Crown: duchess>15 barnaby>12 otis>1 fitz>3 wren>4 pip>6: 13 of 14
47 Indigo Wentletrap, 43 Jade Miter, 34 Amber Miter, 23 Amber Crown: barnaby>19 marge>12 otis>0 clem>1 fitz>2 juno>3 pip>11: 15 of 17
49 Amber Nerite, 43 Sky Nerite, 49 Coral Murex: duchess>21 marge>15 otis>12 clem>0 fitz>1 juno>2 wren>3: 15 of 15
50 Coral Moon Snail, 46 Indigo Conch, 47 Jade Star Shell: marge>25 clem>15 juno>0 wren>2: 11 of 15
54 Lemon Turban, 50 Amber Conch, 43 Rose Turban, 29 Lemon Wentletrap: duchess>27 marge>21 otis>25 fitz>12 wren>1 pip>2: 14 of 14
55 Jade Murex, 53 Jade Nerite, 53 Lemon Nerite: duchess>30 barnaby>27 juno>19 wren>0 pip>1: 12 of 16
61 Sky Miter, 56 Rose Crown, 52 Violet Nerite: marge>34 clem>21 fitz>15 wren>12: 11 of 14
60 Violet Turban, 57 Indigo Moon Snail, 51 Lemon Crown, 36 Jade Turban: pip>0: 5 of 12
63 Sky Whelk, 60 Rose Star Shell, 54 Sky Murex: marge>39 otis>34 juno>25 wren>19 pip>12: 10 of 10
65 Jade Wentletrap, 61 Amber Moon Snail, 61 Rose Auger: duchess>43 otis>30 clem>34 fitz>21 pip>15: 11 of 14
40 Rose Turban, 34 Violet Turban, 40 Coral Auger: duchess>9 barnaby>0 marge>1 otis>2 clem>3 juno>4 wren>6 pip>7: 17 of 18
42 Sky Bubble, 38 Jade Star Shell, 37 Indigo Murex: barnaby>13 marge>0: 8 of 15
42 Jade Moon Snail, 42 Indigo Star Shell, 37 Lemon Murex, 34 Coral Miter: duchess>16 barnaby>9 otis>13 fitz>2 wren>5: 11 of 15
47 Sky Wentletrap, 43 Sky Murex, 39 Amber Moon Snail, 34 Coral Miter: otis>20 clem>13: 7 of 16
46 Rose Star Shell, 44 Rose Crown, 46 Amber Turban, 34 Coral Miter: fitz>1 juno>2 wren>4 pip>5: 10 of 14
49 Lemon Turban, 48 Amber Wentletrap, 48 Coral Nerite, 29 Lemon Wentletrap: duchess>24 otis>16 clem>20 fitz>13 wren>1 pip>4: 13 of 14
51 Amber Murex, 48 Lemon Miter, 47 Jade Bubble, 29 Lemon Wentletrap: barnaby>28: 4 of 12
54 Lemon Crown, 49 Jade Miter, 50 Indigo Wentletrap, 40 Rose Turban: marge>32 juno>0 pip>2: 8 of 13
55 Coral Moon Snail, 52 Rose Whelk, 54 Coral Wentletrap, 40 Rose Turban: juno>9 wren>0 pip>1: 6 of 11
54 Lemon Star Shell, 53 Amber Conch, 54 Lemon Moon Snail: duchess>36 otis>24 juno>16 wren>9 pip>0: 10 of 10
56 Sky Conch, 57 Rose Moon Snail, 47 Jade Auger: duchess>40 barnaby>36 clem>28 pip>20: 8 of 10
60 Lemon Whelk, 60 Amber Whelk, 57 Rose Murex: marge>44 clem>32 juno>28 pip>16: 8 of 10
40 Rose Wentletrap, 34 Jade Whelk, 30 Jade Auger: marge>10 otis>2 clem>3 juno>4 wren>6 pip>7: 13 of 18
43 Violet Wentletrap, 35 Sky Miter, 42 Coral Turban: duchess>14 marge>0 otis>10 fitz>2 juno>5 fitz>4: 12 of 15
43 Coral Whelk, 40 Amber Murex, 36 Coral Moon Snail, 31 Sky Moon Snail: otis>17 clem>10 fitz>3 juno>4 wren>5 pip>6: 12 of 16
48 Jade Conch, 40 Jade Nerite, 41 Sky Murex, 31 Sky Moon Snail: fitz>2 juno>3 wren>4 pip>5: 9 of 13
47 Violet Murex, 42 Indigo Bubble, 37 Amber Star Shell: clem>23 fitz>10 juno>2 wren>3: 9 of 14
49 Sky Crown, 44 Coral Murex, 38 Lemon Auger, 26 Violet Star Shell: otis>25 fitz>17 juno>10 wren>2 pip>3: 10 of 12
50 Rose Whelk, 45 Indigo Crown, 42 Indigo Murex: barnaby>28 wren>1 pip>2: 6 of 12
52 Sky Turban, 46 Coral Auger, 44 Jade Crown: marge>32 wren>0 pip>1: 7 of 9
54 Lemon Turban, 48 Lemon Star Shell, 51 Indigo Star Shell: duchess>33 clem>14: 5 of 6
54 Amber Nerite, 52 Lemon Bubble, 50 Amber Moon Snail, 37 Amber Star Shell: barnaby>37 fitz>28: 5 of 7
59 Violet Auger, 54 Indigo Moon Snail, 53 Coral Star Shell: marge>41 wren>32: 6 of 9
59 Lemon Moon Snail, 54 Jade Bubble, 57 Sky Star Shell: duchess>42 barnaby>33 clem>37 juno>14: 10 of 11
40 Coral Wentletrap, 36 Coral Bubble, 33 Rose Star Shell: marge>11 otis>2 clem>3 juno>4 wren>6 pip>7: 13 of 18
44 Amber Nerite, 38 Amber Star Shell, 39 Violet Moon Snail: duchess>12 marge>0 clem>11: 9 of 14
44 Indigo Murex, 39 Violet Conch, 39 Amber Auger, 29 Lemon Wentletrap: fitz>3: 5 of 14
48 Lemon Whelk, 43 Sky Wentletrap, 45 Jade Murex, 23 Amber Crown: duchess>18 barnaby>12 juno>1 wren>4: 9 of 12
51 Rose Crown, 46 Sky Nerite, 45 Jade Whelk, 23 Amber Crown: marge>22 otis>0 wren>2 pip>4: 11 of 13
50 Violet Auger, 45 Jade Conch, 51 Sky Murex: marge>25 barnaby>22 clem>12 fitz>11: 11 of 14
54 Violet Wentletrap, 46 Violet Turban, 51 Indigo Nerite, 29 Lemon Wentletrap: pip>3: 3 of 15
56 Coral Star Shell, 53 Indigo Bubble, 57 Lemon Bubble: duchess>30 clem>18 otis>12 wren>0 pip>2: 10 of 10
59 Jade Wentletrap, 55 Rose Miter, 48 Indigo Conch: barnaby>34 juno>22 pip>1: 8 of 11
64 Amber Miter, 53 Amber Turban, 50 Indigo Crown: otis>38 juno>12 otis>22: 5 of 14
63 Jade Miter, 54 Sky Auger, 57 Lemon Crown, 50 Indigo Crown: otis>38 juno>22 fitz>12: 6 of 10
63 Violet Miter, 62 Rose Auger, 54 Lemon Moon Snail: barnaby>43 clem>34 juno>18 wren>22: 9 of 10
