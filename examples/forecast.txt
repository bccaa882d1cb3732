Activity       State    Planned  Start  End  Can slip  Held by
warm-camera    done           0      0   42
warm-tanks     waiting        0     50   90        45
ranging        running       10     18   78        62
take-images    waiting       35     50   80        60
load-commands  waiting       40     50   70        65
bake-sensor    waiting       45     50  100       100
north-pass     missed        70     70   95     fixed  ranging
trim-burn      waiting       75     90  110        45
send-images    waiting      100    100  140        40
check-orbit    waiting      105    110  135        45  trim-burn
warm-battery   waiting      110    110  150        90
dump-logs      waiting      145    145  165        75
south-pass     waiting      180    180  210     fixed

Activity    Trouble  By  Traced to
north-pass  missed    8  ranging
