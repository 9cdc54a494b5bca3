class,max_edge,max_warp
small,1500,12
medium,2500,20
large,,30
