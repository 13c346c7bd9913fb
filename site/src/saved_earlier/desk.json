{"records":{"now":186300,"drifts":{"depths":[["a",60],["b",200],["c",130],["d",260],["e",100],["f",290],["g",200]]},"boxes":[{"label":"Workbench","place":"indoors"},{"label":"Desk drawer","place":"indoors"},{"label":"Do not freeze","place":{"crate":"a1"}},{"label":"Cabin controls","place":{"crate":"a1"}},{"label":"Fuse tin","place":"indoors"},{"label":"Hose coil","place":{"crate":"a2"}},{"label":"Summer leftovers","place":{"crate":"a3"}},{"label":"Heavy drive spares","place":{"crate":"b1"}},{"label":"Compressor kit","place":{"crate":"b1"}},{"label":"Drive electronics","place":{"crate":"b2"}},{"label":"Fiber odds and ends","place":{"crate":"b2"}},{"label":"Belts and fuses","place":{"crate":"b3"}},{"label":"Heating","place":{"crate":"b4"}},{"label":"Cold head kit","place":{"crate":"c1"}},{"label":"Pointing spares","place":{"crate":"c1"}},{"label":"Amplifiers","place":{"crate":"c2"}},{"label":"Readout spares","place":{"crate":"c2"}},{"label":"Old receiver","place":{"crate":"d1"}},{"label":"Rack spares","place":{"crate":"d2"}},{"label":"Seals","place":{"crate":"d2"}},{"label":"Helium lines","place":{"crate":"d3"}},{"label":"Motor spares","place":{"crate":"e1"}},{"label":"Cabin fans","place":{"crate":"e1"}},{"label":"Misdelivered","place":{"crate":"e2"}},{"label":"Consumables","place":{"crate":"e2"}},{"label":"Commissioning","place":{"crate":"f1"}},{"label":"Drive overhaul kit","place":{"crate":"f2"}},{"label":"Overhaul fuses","place":{"crate":"f2"}},{"label":"Network","place":{"crate":"f3"}},{"label":"Timing","place":{"crate":"g1"}},{"label":"Batteries","place":{"crate":"g1"}},{"label":"Retrograde","place":{"crate":"g2"}},{"label":"Rescued from A3","place":"indoors"}],"entries":[{"serial":101,"part":"patch_cable","box":1,"seen_on":125,"coldest":18,"warm_at":0},{"serial":102,"part":"grease","box":1,"seen_on":125,"coldest":18,"warm_at":0},{"serial":103,"part":"battery","box":2,"seen_on":-22,"coldest":-20,"warm_at":0},{"serial":104,"part":"gps_clock","box":2,"seen_on":-22,"coldest":-20,"warm_at":0},{"serial":105,"part":"viton_seal","box":2,"seen_on":-22,"coldest":-20,"warm_at":0},{"serial":106,"part":"thermostat","box":3,"seen_on":-22,"coldest":-20,"warm_at":0},{"serial":107,"part":"supply_600","box":3,"seen_on":-22,"coldest":-20,"warm_at":0},{"serial":108,"part":"glass_fuse","box":4,"seen_on":103,"coldest":-70,"warm_at":186308},{"serial":109,"part":"glass_fuse","box":4,"seen_on":103,"coldest":-70,"warm_at":186308},{"serial":110,"part":"heater_tape","box":4,"seen_on":103,"coldest":-70,"warm_at":186324},{"serial":111,"part":"long_hose","box":5,"seen_on":68,"coldest":-70,"warm_at":0},{"serial":112,"part":"servo_20","box":6,"seen_on":116,"coldest":-70,"warm_at":0},{"serial":113,"part":"rubber_belt","box":6,"seen_on":116,"coldest":-70,"warm_at":0},{"serial":114,"part":"board_c","box":6,"seen_on":116,"coldest":-70,"warm_at":0},{"serial":115,"part":"viton_seal","box":6,"seen_on":116,"coldest":-70,"warm_at":0},{"serial":116,"part":"bearing","box":7,"seen_on":-482,"coldest":-70,"warm_at":0},{"serial":117,"part":"bearing","box":7,"seen_on":-482,"coldest":-70,"warm_at":0},{"serial":118,"part":"grease","box":7,"seen_on":-482,"coldest":-70,"warm_at":0},{"serial":119,"part":"adsorber","box":8,"seen_on":-172,"coldest":-70,"warm_at":0},{"serial":120,"part":"short_hose","box":8,"seen_on":-172,"coldest":-70,"warm_at":0},{"serial":121,"part":"servo_30","box":9,"seen_on":80,"coldest":-55,"warm_at":0},{"serial":122,"part":"encoder","box":9,"seen_on":80,"coldest":-55,"warm_at":0},{"serial":123,"part":"transceiver","box":10,"seen_on":-72,"coldest":-55,"warm_at":0},{"serial":124,"part":"patch_cable","box":10,"seen_on":-72,"coldest":-55,"warm_at":0},{"serial":125,"part":"silicone_belt","box":11,"seen_on":58,"coldest":-70,"warm_at":0},{"serial":126,"part":"ceramic_fuse","box":11,"seen_on":58,"coldest":-70,"warm_at":0},{"serial":127,"part":"ceramic_fuse","box":11,"seen_on":58,"coldest":-70,"warm_at":0},{"serial":128,"part":"heater_tape","box":12,"seen_on":98,"coldest":-70,"warm_at":0},{"serial":129,"part":"dial_thermostat","box":12,"seen_on":98,"coldest":-70,"warm_at":0},{"serial":130,"part":"fan","box":12,"seen_on":98,"coldest":-70,"warm_at":0},{"serial":131,"part":"valve_motor","box":13,"seen_on":18,"coldest":-55,"warm_at":0},{"serial":132,"part":"silicone_seal","box":13,"seen_on":18,"coldest":-55,"warm_at":0},{"serial":133,"part":"short_hose","box":13,"seen_on":18,"coldest":-55,"warm_at":0},{"serial":134,"part":"encoder","box":14,"seen_on":-292,"coldest":-55,"warm_at":0},{"serial":135,"part":"glass_fuse","box":14,"seen_on":-292,"coldest":-55,"warm_at":0},{"serial":136,"part":"glass_fuse","box":14,"seen_on":-292,"coldest":-55,"warm_at":0},{"serial":138,"part":"rubber_belt","box":15,"seen_on":48,"coldest":-20,"warm_at":0},{"serial":139,"part":"board_c","box":16,"seen_on":48,"coldest":-20,"warm_at":0},{"serial":140,"part":"viton_seal","box":16,"seen_on":48,"coldest":-20,"warm_at":0},{"serial":141,"part":"board_b","box":17,"seen_on":-812,"coldest":-70,"warm_at":0},{"serial":142,"part":"supply_1000","box":17,"seen_on":-812,"coldest":-70,"warm_at":0},{"serial":143,"part":"patch_cable","box":17,"seen_on":-812,"coldest":-70,"warm_at":0},{"serial":144,"part":"bearing","box":17,"seen_on":-812,"coldest":-70,"warm_at":0},{"serial":145,"part":"supply_1000","box":18,"seen_on":-2,"coldest":-55,"warm_at":0},{"serial":146,"part":"board_b","box":18,"seen_on":-2,"coldest":-55,"warm_at":0},{"serial":147,"part":"transceiver","box":18,"seen_on":-2,"coldest":-55,"warm_at":0},{"serial":148,"part":"silicone_seal","box":19,"seen_on":-2,"coldest":-55,"warm_at":0},{"serial":149,"part":"fan","box":19,"seen_on":-2,"coldest":-55,"warm_at":0},{"serial":150,"part":"short_hose","box":20,"seen_on":88,"coldest":-70,"warm_at":0},{"serial":151,"part":"long_hose","box":20,"seen_on":88,"coldest":-70,"warm_at":0},{"serial":152,"part":"adsorber","box":20,"seen_on":88,"coldest":-70,"warm_at":0},{"serial":153,"part":"valve_motor","box":21,"seen_on":-372,"coldest":-55,"warm_at":0},{"serial":154,"part":"servo_30","box":21,"seen_on":-372,"coldest":-55,"warm_at":0},{"serial":155,"part":"fan","box":22,"seen_on":-112,"coldest":-55,"warm_at":0},{"serial":156,"part":"thermostat","box":22,"seen_on":-112,"coldest":-55,"warm_at":0},{"serial":157,"part":"encoder","box":23,"seen_on":108,"coldest":-70,"warm_at":0},{"serial":158,"part":"battery","box":23,"seen_on":108,"coldest":-70,"warm_at":0},{"serial":159,"part":"supply_600","box":23,"seen_on":108,"coldest":-70,"warm_at":0},{"serial":160,"part":"grease","box":24,"seen_on":73,"coldest":-70,"warm_at":0},{"serial":161,"part":"silicone_belt","box":24,"seen_on":73,"coldest":-70,"warm_at":0},{"serial":162,"part":"ceramic_fuse","box":24,"seen_on":73,"coldest":-70,"warm_at":0},{"serial":163,"part":"adsorber","box":25,"seen_on":-1172,"coldest":-70,"warm_at":0},{"serial":164,"part":"long_hose","box":25,"seen_on":-1172,"coldest":-70,"warm_at":0},{"serial":165,"part":"dial_thermostat","box":25,"seen_on":-1172,"coldest":-70,"warm_at":0},{"serial":166,"part":"servo_30","box":26,"seen_on":33,"coldest":-55,"warm_at":0},{"serial":167,"part":"encoder","box":26,"seen_on":33,"coldest":-55,"warm_at":0},{"serial":168,"part":"silicone_belt","box":26,"seen_on":33,"coldest":-55,"warm_at":0},{"serial":169,"part":"bearing","box":26,"seen_on":33,"coldest":-55,"warm_at":0},{"serial":170,"part":"glass_fuse","box":27,"seen_on":33,"coldest":-55,"warm_at":0},{"serial":171,"part":"ceramic_fuse","box":27,"seen_on":33,"coldest":-55,"warm_at":0},{"serial":172,"part":"transceiver","box":28,"seen_on":-252,"coldest":-55,"warm_at":0},{"serial":173,"part":"transceiver","box":28,"seen_on":-252,"coldest":-55,"warm_at":0},{"serial":174,"part":"heater_tape","box":28,"seen_on":-252,"coldest":-55,"warm_at":0},{"serial":175,"part":"gps_clock","box":29,"seen_on":-52,"coldest":-20,"warm_at":0},{"serial":176,"part":"board_c","box":29,"seen_on":-52,"coldest":-20,"warm_at":0},{"serial":177,"part":"supply_600","box":29,"seen_on":-52,"coldest":-20,"warm_at":0},{"serial":178,"part":"battery","box":30,"seen_on":-52,"coldest":-20,"warm_at":0},{"serial":179,"part":"thermostat","box":30,"seen_on":-52,"coldest":-20,"warm_at":0},{"serial":180,"part":"valve_motor","box":31,"seen_on":-572,"coldest":-70,"warm_at":0},{"serial":181,"part":"rubber_belt","box":31,"seen_on":-572,"coldest":-70,"warm_at":0},{"serial":182,"part":"gps_clock","box":32,"seen_on":122,"coldest":-70,"warm_at":184940},{"serial":183,"part":"dial_thermostat","box":32,"seen_on":122,"coldest":-70,"warm_at":184892}],"lost":[{"entry":{"serial":137,"part":"servo_20","box":15,"seen_on":48,"coldest":-20,"warm_at":0},"lost_at":186300,"warm_minutes":60,"coldest_left":[[4,{"crate":"a2"}]]}]},"repair":{"needs":[{"part":"servo_20","quantity":1,"takes_alternative":true},{"part":"encoder","quantity":1,"takes_alternative":true},{"part":"rubber_belt","quantity":1,"takes_alternative":true},{"part":"glass_fuse","quantity":2,"takes_alternative":true}]},"warning":1}