specimen,steps,stop_below
basalt-1,200 400 550 600,
basalt-2,200 400 550 600,20000
shale-1,150 400,
