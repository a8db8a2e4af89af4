// A short bulletin that uses every marking.
@programme The Evening News
@presenter ANNA 180
@presenter BEN 165
@start 18:00:00

@story Floods
[CAM 1]
ANNA: Good evening. More than 1,200 homes are under water in Cornwall, after
the wettest January since 1948.

@pictures 0:14 Aerials of the harbour
The river at Fowey {FOY} rose 2.5 metres overnight. [MIX TO MAP] The A390 is
shut until at least 6.30am.
@end

Our correspondent Siobhan {shiv-AWN} Reid has spent the day there.
@clip 1:35 Flood report

@optional 2 Shopkeeper
BEN: One shopkeeper told us that it's the 3rd time in 10 years.
@clip 0:18
@end

@story Prices
BEN: Prices rose 3.4% in December, and the average weekly shop now costs £118.50.

@optional 1 Background
Inflation has been above the 2% target for 14 months.
@end

@break 18:02:10 1:30 Adverts

@story Otters
ANNA: And finally, otters are back on the Wandle.
@optional 1
@clip 0:25 Otter cubs
@end

@story Weather
ANNA: Tonight could fall to -4°C. Here's the forecast.
@clip 0:55 Forecast
BEN: That's all from us. Good night.

@finish 18:04:40
