{"seed":7,"visit":4,"morning":{"shells":[{"species":"turban","tint":"jade","size":36},{"species":"miter","tint":"coral","size":34},{"species":"moon","tint":"sky","size":31},{"species":"wentletrap","tint":"lemon","size":29},{"species":"star","tint":"violet","size":26},{"species":"crown","tint":"amber","size":23},{"species":"whelk","tint":"indigo","size":19},{"species":"conch","tint":"rose","size":16},{"species":"bubble","tint":"amber","size":11},{"species":"bubble","tint":"indigo","size":40},{"species":"conch","tint":"indigo","size":34},{"species":"miter","tint":"sky","size":34},{"species":"auger","tint":"amber","size":43},{"species":"turban","tint":"rose","size":40},{"species":"wentletrap","tint":"amber","size":38},{"species":"wentletrap","tint":"rose","size":47},{"species":"miter","tint":"lemon","size":38},{"species":"turban","tint":"sky","size":37},{"species":"miter","tint":"indigo","size":48},{"species":"star","tint":"rose","size":42},{"species":"moon","tint":"amber","size":39}],"sizes":[47,42,38,38,34,30,27,24,21],"homes":[15,13,1,0,3,4,5,6,7],"stays":[{"crab":"duchess","shell":0,"visit":0},{"crab":"barnaby","shell":1,"visit":0},{"crab":"marge","shell":2,"visit":0},{"crab":"otis","shell":3,"visit":0},{"crab":"clem","shell":4,"visit":0},{"crab":"fitz","shell":5,"visit":0},{"crab":"juno","shell":6,"visit":0},{"crab":"wren","shell":7,"visit":0},{"crab":"pip","shell":8,"visit":0},{"crab":"duchess","shell":9,"visit":1},{"crab":"barnaby","shell":0,"visit":1},{"crab":"marge","shell":1,"visit":1},{"crab":"otis","shell":2,"visit":1},{"crab":"clem","shell":3,"visit":1},{"crab":"juno","shell":4,"visit":1},{"crab":"wren","shell":6,"visit":1},{"crab":"pip","shell":7,"visit":1},{"crab":"barnaby","shell":13,"visit":2},{"crab":"otis","shell":0,"visit":2},{"crab":"fitz","shell":2,"visit":2},{"crab":"juno","shell":5,"visit":2},{"crab":"fitz","shell":4,"visit":2},{"crab":"duchess","shell":15,"visit":3}]},"spurts":[3,2,2,3,3,2,1,1,3],"finds":[18,19,20],"snacks":[],"spares":[2,9],"ledge":[2,9],"log":[{"find":9,"score":{"moved":8,"comfy":9},"best":18},{"find":13,"score":{"moved":4,"comfy":7},"best":16},{"find":15,"score":{"moved":1,"comfy":3},"best":17}]}
