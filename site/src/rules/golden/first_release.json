{"seed":7,"visit":12,"morning":{"shells":[{"species":"turban","tint":"jade","size":36},{"species":"miter","tint":"coral","size":34},{"species":"moon","tint":"sky","size":31},{"species":"wentletrap","tint":"lemon","size":29},{"species":"star","tint":"violet","size":26},{"species":"crown","tint":"amber","size":23},{"species":"whelk","tint":"indigo","size":19},{"species":"conch","tint":"rose","size":16},{"species":"bubble","tint":"amber","size":11},{"species":"bubble","tint":"indigo","size":40},{"species":"conch","tint":"indigo","size":34},{"species":"miter","tint":"sky","size":34},{"species":"auger","tint":"amber","size":43},{"species":"turban","tint":"rose","size":40},{"species":"wentletrap","tint":"amber","size":38},{"species":"wentletrap","tint":"rose","size":47},{"species":"miter","tint":"lemon","size":38},{"species":"turban","tint":"sky","size":37},{"species":"star","tint":"indigo","size":47},{"species":"moon","tint":"amber","size":44},{"species":"whelk","tint":"rose","size":41},{"species":"crown","tint":"violet","size":50},{"species":"miter","tint":"indigo","size":49},{"species":"nerite","tint":"indigo","size":43},{"species":"auger","tint":"jade","size":52},{"species":"star","tint":"lemon","size":52},{"species":"whelk","tint":"lemon","size":40},{"species":"crown","tint":"lemon","size":56},{"species":"conch","tint":"coral","size":53},{"species":"crown","tint":"jade","size":52},{"species":"conch","tint":"lemon","size":58},{"species":"murex","tint":"rose","size":51},{"species":"turban","tint":"coral","size":57},{"species":"conch","tint":"sky","size":60},{"species":"whelk","tint":"sky","size":58},{"species":"miter","tint":"violet","size":56},{"species":"wentletrap","tint":"violet","size":61},{"species":"auger","tint":"violet","size":61},{"species":"turban","tint":"violet","size":64},{"species":"turban","tint":"indigo","size":67},{"species":"nerite","tint":"amber","size":62},{"species":"auger","tint":"indigo","size":55},{"species":"whelk","tint":"violet","size":66},{"species":"conch","tint":"amber","size":62},{"species":"bubble","tint":"jade","size":58}],"sizes":[65,63,60,58,56,54,50,46,44],"homes":[36,33,30,41,24,29,21,18,12],"stays":[{"crab":"duchess","shell":0,"visit":0},{"crab":"barnaby","shell":1,"visit":0},{"crab":"marge","shell":2,"visit":0},{"crab":"otis","shell":3,"visit":0},{"crab":"clem","shell":4,"visit":0},{"crab":"fitz","shell":5,"visit":0},{"crab":"juno","shell":6,"visit":0},{"crab":"wren","shell":7,"visit":0},{"crab":"pip","shell":8,"visit":0},{"crab":"duchess","shell":9,"visit":1},{"crab":"barnaby","shell":0,"visit":1},{"crab":"marge","shell":1,"visit":1},{"crab":"otis","shell":2,"visit":1},{"crab":"clem","shell":3,"visit":1},{"crab":"fitz","shell":4,"visit":1},{"crab":"juno","shell":5,"visit":1},{"crab":"wren","shell":6,"visit":1},{"crab":"pip","shell":7,"visit":1},{"crab":"duchess","shell":12,"visit":2},{"crab":"barnaby","shell":9,"visit":2},{"crab":"otis","shell":0,"visit":2},{"crab":"fitz","shell":2,"visit":2},{"crab":"juno","shell":4,"visit":2},{"crab":"wren","shell":5,"visit":2},{"crab":"pip","shell":6,"visit":2},{"crab":"marge","shell":17,"visit":3},{"crab":"clem","shell":1,"visit":3},{"crab":"juno","shell":3,"visit":3},{"crab":"wren","shell":4,"visit":3},{"crab":"duchess","shell":18,"visit":4},{"crab":"barnaby","shell":12,"visit":4},{"crab":"marge","shell":9,"visit":4},{"crab":"clem","shell":17,"visit":4},{"crab":"fitz","shell":1,"visit":4},{"crab":"juno","shell":2,"visit":4},{"crab":"wren","shell":3,"visit":4},{"crab":"pip","shell":4,"visit":4},{"crab":"duchess","shell":21,"visit":5},{"crab":"barnaby","shell":18,"visit":5},{"crab":"marge","shell":12,"visit":5},{"crab":"clem","shell":9,"visit":5},{"crab":"fitz","shell":17,"visit":5},{"crab":"juno","shell":1,"visit":5},{"crab":"wren","shell":2,"visit":5},{"crab":"duchess","shell":24,"visit":6},{"crab":"barnaby","shell":21,"visit":6},{"crab":"marge","shell":18,"visit":6},{"crab":"otis","shell":12,"visit":6},{"crab":"juno","shell":0,"visit":6},{"crab":"wren","shell":1,"visit":6},{"crab":"pip","shell":2,"visit":6},{"crab":"barnaby","shell":29,"visit":7},{"crab":"marge","shell":21,"visit":7},{"crab":"otis","shell":18,"visit":7},{"crab":"clem","shell":12,"visit":7},{"crab":"fitz","shell":9,"visit":7},{"crab":"juno","shell":17,"visit":7},{"crab":"wren","shell":0,"visit":7},{"crab":"pip","shell":1,"visit":7},{"crab":"duchess","shell":30,"visit":8},{"crab":"marge","shell":24,"visit":8},{"crab":"otis","shell":21,"visit":8},{"crab":"clem","shell":18,"visit":8},{"crab":"fitz","shell":12,"visit":8},{"crab":"juno","shell":9,"visit":8},{"crab":"duchess","shell":33,"visit":9},{"crab":"barnaby","shell":30,"visit":9},{"crab":"otis","shell":29,"visit":9},{"crab":"clem","shell":21,"visit":9},{"crab":"fitz","shell":18,"visit":9},{"crab":"juno","shell":12,"visit":9},{"crab":"wren","shell":9,"visit":9},{"crab":"pip","shell":0,"visit":9},{"crab":"duchess","shell":36,"visit":10},{"crab":"barnaby","shell":33,"visit":10},{"crab":"marge","shell":30,"visit":10},{"crab":"clem","shell":24,"visit":10},{"crab":"fitz","shell":21,"visit":10},{"crab":"juno","shell":18,"visit":10},{"crab":"wren","shell":12,"visit":10},{"crab":"pip","shell":9,"visit":10},{"crab":"otis","shell":41,"visit":11},{"crab":"fitz","shell":29,"visit":11},{"crab":"juno","shell":21,"visit":11},{"crab":"wren","shell":18,"visit":11},{"crab":"pip","shell":12,"visit":11}]},"spurts":[1,2,3,3,1,3,3,2,3],"finds":[42,43,44],"snacks":["juno","wren"],"choice":42,"log":[{"find":9,"score":{"moved":9,"comfy":9},"best":18},{"find":12,"score":{"moved":7,"comfy":9},"best":16},{"find":17,"score":{"moved":4,"comfy":7},"best":15},{"find":18,"score":{"moved":8,"comfy":8},"best":16},{"find":21,"score":{"moved":7,"comfy":8},"best":15},{"find":24,"score":{"moved":7,"comfy":9},"best":16},{"find":29,"score":{"moved":8,"comfy":8},"best":18},{"find":30,"score":{"moved":6,"comfy":7},"best":13},{"find":33,"score":{"moved":8,"comfy":9},"best":17},{"find":36,"score":{"moved":8,"comfy":8},"best":16},{"find":41,"score":{"moved":5,"comfy":6},"best":15},{"find":42,"score":{"moved":7,"comfy":7},"best":14}]}
