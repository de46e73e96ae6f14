{"stand":"tiers","tilt":18,"sections":[
  {"id":1,"row":0,"produce":"apricots","crate":{"width":"standard","depth":"medium","false_bottom_cm":16},
    "daily_sales":180,"wants_mist":false,"is_marked_dry":false},
  {"id":2,"row":0,"produce":"peaches","crate":{"width":"double","depth":"medium","false_bottom_cm":14},
    "daily_sales":140,"wants_mist":false,"is_marked_dry":false},
  {"id":3,"row":0,"produce":"figs","crate":{"width":"standard","depth":"medium","false_bottom_cm":5},
    "daily_sales":24,"wants_mist":false,"is_marked_dry":false},
  {"id":4,"row":1,"produce":"tomatoes","crate":{"width":"standard","depth":"medium","false_bottom_cm":14},
    "daily_sales":130,"wants_mist":false,"is_marked_dry":false},
  {"id":5,"row":1,"produce":"melons","crate":{"width":"standard","depth":"medium","false_bottom_cm":5},
    "daily_sales":30,"wants_mist":false,"is_marked_dry":false},
  {"id":6,"row":1,"produce":"lemons","crate":{"width":"standard","depth":"medium","false_bottom_cm":14},
    "daily_sales":40,"wants_mist":false,"is_marked_dry":false},
  {"id":7,"row":1,"produce":"eggplants","crate":{"width":"standard","depth":"medium","false_bottom_cm":12},
    "daily_sales":20,"wants_mist":false,"is_marked_dry":false},
  {"id":8,"row":2,"produce":"apples","crate":{"width":"standard","depth":"medium","false_bottom_cm":12},
    "daily_sales":120,"wants_mist":false,"is_marked_dry":false},
  {"id":9,"row":2,"produce":"peppers","crate":{"width":"standard","depth":"medium","false_bottom_cm":12},
    "daily_sales":36,"wants_mist":false,"is_marked_dry":false},
  {"id":10,"row":2,"produce":"radishes","crate":{"width":"standard","depth":"medium","false_bottom_cm":14},
    "daily_sales":18,"wants_mist":false,"is_marked_dry":false},
  {"id":11,"row":2,"produce":"lettuces","crate":{"width":"standard","depth":"medium","false_bottom_cm":6},
    "daily_sales":30,"wants_mist":true,"is_marked_dry":false}
],"days":7,"rounds":[11,16],"climate":"warm","policy":"what_sells","week":{"first":"monday","days":[
  {"hours":"all_day","trade":80,"rounds":[]},
  {"hours":"all_day","trade":80,"rounds":[]},
  {"hours":"all_day","trade":100,"rounds":[]},
  {"hours":"all_day","trade":90,"rounds":[]},
  {"hours":"all_day","trade":130,"rounds":[]},
  {"hours":"all_day","trade":170,"rounds":[]},
  {"hours":"morning","trade":120,"rounds":[]}
]}}
