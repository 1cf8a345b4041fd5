Observation  kind       blocks  old                                new
coastline    routine         7  7 delivered                        2 delivered, 2 waiting, 3 lost (overwritten)
battery-1    routine         2  2 lost (overwritten)               2 delivered
cloud-tops   routine         2  1 delivered, 1 lost (overwritten)  2 delivered
sea-ice      routine         2  2 delivered                        2 delivered
flare        protected       5  5 delivered                        5 delivered
battery-2    routine         2  2 lost (overwritten)               2 delivered
aurora       protected       6  6 delivered                        6 delivered
wildfire     routine         3  1 waiting, 2 lost (no room)        3 delivered
wheel-fault  protected       3  3 waiting                          3 delivered
dust-storm   routine         4  3 waiting, 1 lost (no room)        4 waiting
battery-3    routine         2  1 waiting, 1 lost (no room)        2 delivered
