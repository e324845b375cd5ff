{"routes":[{"crew":"Bricklayers","has_cart":true,"path":[{"floor":0,"row":12,"column":5},{"floor":0,"row":11,"column":5},{"floor":0,"row":10,"column":5},{"floor":0,"row":10,"column":6},{"floor":0,"row":10,"column":7},{"floor":0,"row":10,"column":8},{"floor":0,"row":10,"column":9},{"floor":0,"row":10,"column":10},{"floor":0,"row":10,"column":11},{"floor":0,"row":10,"column":12},{"floor":0,"row":10,"column":13},{"floor":0,"row":10,"column":14},{"floor":0,"row":10,"column":15},{"floor":0,"row":10,"column":16},{"floor":0,"row":10,"column":17},{"floor":0,"row":10,"column":18},{"floor":0,"row":10,"column":19},{"floor":0,"row":9,"column":19},{"floor":0,"row":8,"column":19},{"floor":0,"row":7,"column":19},{"floor":0,"row":6,"column":19},{"floor":0,"row":5,"column":19},{"floor":0,"row":4,"column":19},{"floor":1,"row":4,"column":19},{"floor":1,"row":4,"column":18},{"floor":1,"row":4,"column":17},{"floor":1,"row":4,"column":16},{"floor":1,"row":4,"column":15}],"floor_names":["Ground","Level 1","Level 2"]},{"crew":"Electricians","has_cart":false,"path":[{"floor":0,"row":12,"column":5},{"floor":0,"row":11,"column":5},{"floor":0,"row":10,"column":5},{"floor":0,"row":10,"column":4},{"floor":0,"row":10,"column":3},{"floor":0,"row":10,"column":2},{"floor":0,"row":9,"column":2},{"floor":0,"row":8,"column":2},{"floor":0,"row":7,"column":2},{"floor":0,"row":7,"column":3},{"floor":0,"row":7,"column":4},{"floor":0,"row":8,"column":4},{"floor":1,"row":8,"column":4},{"floor":2,"row":8,"column":4},{"floor":2,"row":7,"column":4},{"floor":2,"row":6,"column":4},{"floor":2,"row":5,"column":4},{"floor":2,"row":4,"column":4},{"floor":2,"row":3,"column":4},{"floor":2,"row":3,"column":5},{"floor":2,"row":3,"column":6},{"floor":2,"row":3,"column":7},{"floor":2,"row":3,"column":8},{"floor":2,"row":3,"column":9},{"floor":2,"row":3,"column":10},{"floor":2,"row":3,"column":11},{"floor":2,"row":4,"column":11},{"floor":2,"row":5,"column":11},{"floor":2,"row":5,"column":12}],"floor_names":["Ground","Level 1","Level 2"]},{"crew":"Plumbers","has_cart":false,"path":[{"floor":0,"row":12,"column":5},{"floor":0,"row":11,"column":5},{"floor":0,"row":10,"column":5},{"floor":0,"row":10,"column":4},{"floor":0,"row":10,"column":3},{"floor":0,"row":10,"column":2},{"floor":0,"row":9,"column":2},{"floor":0,"row":8,"column":2},{"floor":0,"row":7,"column":2},{"floor":0,"row":6,"column":2},{"floor":0,"row":5,"column":2},{"floor":0,"row":4,"column":2},{"floor":0,"row":3,"column":2},{"floor":0,"row":2,"column":2},{"floor":0,"row":1,"column":2},{"floor":0,"row":1,"column":3},{"floor":0,"row":1,"column":4},{"floor":0,"row":1,"column":5},{"floor":0,"row":1,"column":6},{"floor":0,"row":1,"column":7},{"floor":0,"row":1,"column":8},{"floor":0,"row":1,"column":9},{"floor":0,"row":1,"column":10},{"floor":0,"row":1,"column":11},{"floor":0,"row":1,"column":12},{"floor":0,"row":2,"column":12},{"floor":0,"row":3,"column":12},{"floor":0,"row":3,"column":13},{"floor":0,"row":3,"column":14},{"floor":0,"row":3,"column":15}],"floor_names":["Ground","Level 1","Level 2"]},{"crew":"Plasterers","has_cart":true,"path":[{"floor":0,"row":12,"column":5},{"floor":0,"row":11,"column":5},{"floor":0,"row":10,"column":5},{"floor":0,"row":10,"column":6},{"floor":0,"row":10,"column":7},{"floor":0,"row":10,"column":8},{"floor":0,"row":10,"column":9},{"floor":0,"row":10,"column":10},{"floor":0,"row":10,"column":11},{"floor":0,"row":10,"column":12},{"floor":0,"row":9,"column":12},{"floor":0,"row":8,"column":12},{"floor":0,"row":7,"column":12},{"floor":0,"row":7,"column":11},{"floor":0,"row":6,"column":11},{"floor":0,"row":5,"column":11},{"floor":0,"row":5,"column":10},{"floor":0,"row":5,"column":9},{"floor":0,"row":5,"column":8},{"floor":0,"row":5,"column":7},{"floor":0,"row":5,"column":6},{"floor":0,"row":5,"column":5},{"floor":0,"row":4,"column":5}],"floor_names":["Ground","Level 1","Level 2"]}]}
