{
  "segments": [
    {"name":"I-80 Reno-Fernley","from":"Reno","to":"Fernley","start":13,"end":46},
    {"name":"I-80 Fernley-Lovelock","from":"Fernley","to":"Lovelock","start":46,"end":106},
    {"name":"I-580 Carson-Reno","from":"Carson City","to":"Reno","start":0,"end":35.019},
    {"name":"US-50 Carson-Fallon","from":"Carson City","to":"Fallon","start":0,"end":61.5},
    {"name":"US-50A Fernley-Fallon","from":"Fernley","to":"Fallon","start":0,"end":27.4},
    {"name":"US-95 Fallon-Schurz","from":"Fallon","to":"Schurz","start":0,"end":39}
  ]
}
