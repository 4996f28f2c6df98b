kind,name,lat,lon
spring,Shepherds' spring,42.56622,44.75309
bridge,Log bridge,42.56010,44.76606
spring,Lake spring,42.55049,44.77848
bridge,Stone slab,42.54812,44.78289
spring,მჟავე წყარო,42.58250,44.73124
pass,Sheep saddle,42.59474,44.74818
