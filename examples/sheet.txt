Backline rig: Silver Pass to Riverton
Load        35400 kg (steer 5400, drive 1 7700, drive 2 7700, trailer 1 7300, trailer 2 7300)
Route       64.0 km, 839 m up and 1778 m down
Start       air at 18 C, brakes at 60 C
Limit       260 C, with over 15 C to spare after an emergency stop
Conditions  as serviced, worn drums, weak trailer, weak engine brake

Quickest tested plan: 1:22:39, 13 min of it in pullouts
At km  Stretch                         km/h  Gear    Takes  Peak C  End C  Margin C
  0.0  Silver Pass climb                 55  8th   0:12:00      60     38       169
 11.0  Upper canyon                      52  7th   0:09:14     135    135       103
 19.0  STOP 13 min at Miner's turnout              0:13:00     157    111       103
 19.0  Lower canyon                      52  7th   0:08:25     215    215        23
 26.3  Elk Flats                         60  8th   0:16:00     215     88        15
 42.3  Crow Ridge climb                  55  8th   0:07:38      93     65       142
 49.3  The switchbacks                   38  6th   0:08:13     159    159        89
 54.5  Riverton grade                    70  8th   0:08:09     180    154        39

The margins are for these very speeds. Going slower in the same gear can heat the brakes more.
If you're held up downhill, measure the brakes at the next pullout and plan again.

Thinnest margins
At km  Stretch           Axle     Condition          Brakes C  Emergency C  Margin C
 26.3  Elk Flats         drive 2  weak engine brake       215          245        15
 61.0  Riverton grade    drive 2  weak engine brake       180          221        39
 54.5  Riverton grade    drive 2  weak engine brake       159          200        60
 19.0  Upper canyon      drive 2  weak engine brake       135          157       103
 42.3  Crow Ridge climb  drive 2  weak engine brake        93          118       142

Ran 590,936 trials, following only the most promising plans. A larger --width follows more.
