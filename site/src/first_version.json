{"offices":[
  {"id":1,"name":"Auckland","clock":{"standard":720,"summer":{
    "begins":{"day":{"month":9,"day":{"weekday":["last","sunday"]}},"at":120},
    "ends":{"day":{"month":4,"day":{"weekday":["first","sunday"]}},"at":180},"shift":60}}},
  {"id":2,"name":"Greenwich","clock":{"standard":0}}],
 "meetings":[
  {"id":3,"name":"Upgrades","series":{"anchor":1,"day":20821,"turns":[150],
    "repeat":{"monthly":"first"},"picks":[[20912,"later"]],"called_off":[]}}],
 "next_id":4}
