specimen,celsius,firings,x,y,z,moment,outcome
basalt-1,200,1,33975,-25481,56625,70781,measured
basalt-1,400,1,20220,-15165,33700,42125,measured
basalt-1,550,1,3885,-2914,6476,8094,measured
basalt-1,600,1,0,0,0,0,complete
basalt-2,200,1,31176,-23382,51960,64950,measured
basalt-2,400,1,18554,-13915,30923,38653,measured
basalt-2,550,1,3565,-2674,5942,7427,demagnetized
shale-1,150,2,42606,-31955,71011,88763,measured
shale-1,400,1,23943,-17957,39905,49881,complete
