Contact         capacity  version  sent  acknowledged  in order
polar                  7  old         7             7  7 coastline
                          new         7             7  2 battery-1, 2 cloud-tops, 2 sea-ice, 1 coastline
desert                 8  old         8             7  2 cloud-tops, 2 sea-ice, 4 flare
                          new         8             7  5 flare, 2 battery-2, 1 coastline
polar (missed)         8  old         8             0  5 flare, 3 aurora
                          new         8             0  1 flare, 6 aurora, 1 wildfire
island                 9  old         9             7  5 flare, 4 aurora
                          new         9             7  1 flare, 3 wheel-fault, 5 aurora
desert                 8  old         8             8  2 flare, 6 aurora
                          new         8             8  1 wheel-fault, 2 aurora, 2 battery-3, 3 wildfire
