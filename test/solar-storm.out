Only the new version gets home:
observation  kind       blocks  in the old version
battery-1    routine         2  2 lost (overwritten)
cloud-tops   routine         2  1 delivered, 1 lost (overwritten)
battery-2    routine         2  2 lost (overwritten)
wildfire     routine         3  1 waiting, 2 lost (no room)
wheel-fault  protected       3  3 waiting
battery-3    routine         2  1 waiting, 1 lost (no room)

Only the old version gets home:
observation  kind     blocks  in the new version
coastline    routine       7  2 delivered, 2 waiting, 3 lost (overwritten)

Totals                       old  new
observations made             11   11
  home                         4    9
protected observations made    3    3
  home                         2    3
blocks recorded               38   38
  delivered                   21   29
  still waiting                8    6
  lost (overwritten)           5    3
  lost (no room)               4    0
blocks sent                   40   40
  already delivered           13    0
