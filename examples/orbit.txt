Activity       Planned  Earliest  Latest  Can slip  Waits for
warm-camera          0         0      80        80
warm-tanks           0         0      95        95
ranging             10         0      45        35
take-images         35        30     110        75  warm-camera
load-commands       40         0     115        75
bake-sensor         45        30     150       105  warm-camera
north-pass          70        70      70     fixed  ranging
trim-burn           75        40     135        60  warm-tanks, load-commands
send-images        100        95     140        40  take-images, north-pass
check-orbit        105        60     155        50  trim-burn
warm-battery       110        80     200        90  bake-sensor, trim-burn
dump-logs          145        60     220        75  take-images
south-pass         180       180     180     fixed  send-images, check-orbit

Equipment  Unit  Used in turn by
antenna    1     ranging > north-pass > send-images > south-pass
antenna    2     load-commands > check-orbit > south-pass
heater     1     warm-camera > bake-sensor > warm-battery
heater     2     warm-tanks > trim-burn > warm-battery
console    1     warm-camera > take-images > dump-logs
console    2     ranging > north-pass > send-images
console    3     load-commands > trim-burn > check-orbit > south-pass

In all    New waits  Old waits
Waits            13         48
Can slip        780        375

Starts late    By  New waits                      Old waits
warm-camera    30  moves 2 others, 40 min in all  would miss north-pass
warm-tanks     40  moves 1 other, 5 min in all    moves 3 others, 60 min in all
ranging        25  moves nothing else             would miss north-pass
take-images    30  moves nothing else             would miss north-pass
load-commands  20  moves 1 other, 5 min in all    would miss north-pass
bake-sensor    50  moves 1 other, 35 min in all   moves 1 other, 35 min in all
trim-burn      20  moves 2 others, 15 min in all  moves 4 others, 40 min in all
send-images    40  moves nothing else             would miss south-pass
check-orbit    25  moves nothing else             moves 1 other, 10 min in all
warm-battery   40  moves nothing else             moves nothing else
