{"seed":7,"visit":1,"morning":{"shells":[{"species":"turban","tint":"jade","size":36},{"species":"miter","tint":"coral","size":34},{"species":"moon","tint":"sky","size":31},{"species":"wentletrap","tint":"lemon","size":29},{"species":"star","tint":"violet","size":26},{"species":"crown","tint":"amber","size":23},{"species":"whelk","tint":"indigo","size":19},{"species":"conch","tint":"rose","size":16},{"species":"bubble","tint":"amber","size":11},{"species":"bubble","tint":"indigo","size":40},{"species":"conch","tint":"indigo","size":34},{"species":"miter","tint":"sky","size":34}],"sizes":[38,35,32,29,26,23,20,17,14],"homes":[0,1,2,3,4,5,6,7,8],"stays":[{"crab":"duchess","shell":0,"visit":0},{"crab":"barnaby","shell":1,"visit":0},{"crab":"marge","shell":2,"visit":0},{"crab":"otis","shell":3,"visit":0},{"crab":"clem","shell":4,"visit":0},{"crab":"fitz","shell":5,"visit":0},{"crab":"juno","shell":6,"visit":0},{"crab":"wren","shell":7,"visit":0},{"crab":"pip","shell":8,"visit":0}]},"spurts":[0,0,0,0,0,0,0,0,0],"finds":[9,10,11],"snacks":[],"choice":9,"log":[{"find":9,"score":{"moved":8,"comfy":9},"best":18}]}
