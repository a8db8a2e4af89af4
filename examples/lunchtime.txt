@presenter ANNA 180
@start 13:00:00

@story Floods
ANNA: Good afternoon. Some 250 homes in Fowey {FOY} are under water.
@clip 0:40 Flood report

@story Prices
[CAM 2]
ANNA: Prices rose 3.4% in December.
@optional 1 Background
They have now risen for 14 months in a row.
@end

@story Weather
ANNA: Here is the forecast.
@clip 0:10 Forecast

@finish 13:01:00
