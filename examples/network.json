{
  "segments": [
    {"name":"I-80 Reno-Fernley","from":"Reno","to":"Fernley","start":13,"end":46},
    {"name":"I-80 Fernley-Lovelock","from":"Fernley","to":"Lovelock","start":46,"end":106},
    {"name":"I-580 Carson-Reno","from":"Carson City","to":"Reno","start":0,"end":35.019},
    {"name":"US-50 Carson-Fallon","from":"Carson City","to":"Fallon","start":0,"end":61.5},
    {"name":"US-50A Fernley-Fallon","from":"Fernley","to":"Fallon","start":0,"end":27.4},
    {"name":"US-95 Fallon-Schurz","from":"Fallon","to":"Schurz","start":0,"end":39}
  ],
  "bridges": [
    {"name":"Vista Overpass","segment":"I-80 Reno-Fernley","milepost":20.5,"max_weight_lb":160000,"max_height_in":198},
    {"name":"Patrick Viaduct","segment":"I-80 Reno-Fernley","milepost":32,"max_weight_lb":140000,"max_height_in":204},
    {"name":"Truckee River","segment":"I-80 Reno-Fernley","milepost":43.25,"max_weight_lb":120000,"max_height_in":216},
    {"name":"Humboldt River","segment":"I-80 Fernley-Lovelock","milepost":104.2,"max_weight_lb":180000,"max_height_in":210},
    {"name":"Galena Creek","segment":"I-580 Carson-Reno","milepost":18.6,"max_weight_lb":200000,"max_height_in":222},
    {"name":"Lahontan Spillway","segment":"US-50 Carson-Fallon","milepost":45,"max_weight_lb":110000,"max_height_in":186},
    {"name":"Walker River","segment":"US-95 Fallon-Schurz","milepost":38.1,"max_weight_lb":130000,"max_height_in":192}
  ],
  "permits": [
    {"name":"P-1001 Transformer","weight_lb":138000,"height_in":180,"from":"Carson City","to":"Lovelock","route":["I-580 Carson-Reno","I-80 Reno-Fernley","I-80 Fernley-Lovelock"],"flags":[]},
    {"name":"P-1002 Turbine blade","weight_lb":96000,"height_in":174,"from":"Lovelock","to":"Reno","route":["I-80 Fernley-Lovelock","I-80 Reno-Fernley"],"flags":[]},
    {"name":"P-1003 Excavator","weight_lb":105000,"height_in":168,"from":"Carson City","to":"Schurz","route":["US-50 Carson-Fallon","US-95 Fallon-Schurz"],"flags":[]},
    {"name":"P-1004 Modular home","weight_lb":72000,"height_in":190,"from":"Reno","to":"Schurz","route":["I-80 Reno-Fernley","US-50A Fernley-Fallon","US-95 Fallon-Schurz"],"flags":[]}
  ]
}
