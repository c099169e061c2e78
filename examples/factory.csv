sku,name,moq,from_units,cost_cny,carton_units,carton_kg,carton_length_cm,carton_width_cm,carton_height_cm,notes
CB-100,USB-C cable 1 m,500,500,3.20,240,9.6,45,35,30,陈经理 can go to 2.90
,,,1000,3.17,,,,,,
,,,5000,2.85,,,,,,
LP-220,LED desk lamp,100,50,41.00,12,10.8,62,48,40,second source is cheaper
,,,500,38.50,,,,,,
,,,2000,36.00,,,,,,
PB-310,Power bank 20000 mAh,200,200,152.00,40,17.2,40,30,22,
,,,1000,145.00,,,,,,30% deposit
