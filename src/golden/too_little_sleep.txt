Ada: drives 689 km to Alder, arriving at 00:40, and watches A9 through the wide
     lens, 00:40-05:00. Sleep tomorrow: 6h00.
Ben: stays in Nolan, and rests, with no square to watch. Sleep tomorrow: 12h00.
This burns 69 L of fuel, and leaves 151 L.

If a forecast is right, the carrot sprites you'd catch (and why not the rest):
              Ada                  Ben            Pairs
  Bureau  R6  none (out of frame)  none (asleep)  none
  Model   T9  none (on the road)   none (asleep)  none
  Hattie  Q6  none (out of frame)  none (asleep)  none

== Night 1, the morning log ===================================================
There was a strong storm at R8, 23:00-04:00, drifting SE at 30 km/h.

  Time   Sprite     Over  Ada in Alder  Ben in Nolan  Pair
  23:24  wisp       Q7    on the road   asleep
  23:25  carrot     P7    on the road   asleep
  00:14  column     P8    on the road   asleep
  00:32  column     Q7    on the road   asleep
  01:01  carrot     Q8    out of frame  asleep
  01:08  wisp       Q7    out of frame  asleep
  01:18  column     Q7    out of frame  asleep
  02:06  jellyfish  R8    out of frame  asleep
  02:25  carrot     R8    out of frame  asleep
  02:45  carrot     S8    out of frame  asleep
  03:29  column     T8    out of frame  asleep
  03:45  carrot     S9    out of frame  asleep

12 flashes, 0 pictures, 0 pairs: 0 points.

Ada is in Alder, with 6h00 of sleep to spend.
Ben is in Nolan, with 12h00 of sleep to spend.
Fuel: 151 L. Next grant: 0 of 15 points, with 6 nights to go.
Press Enter for today's forecasts, or type map last to see what happened.

Ada hasn't enough sleep for that drive. The orders stay as they were.

Ada: stays in Alder, and watches A9 through the wide lens, 21:00-03:00, when
     sleep runs out. Sleep tomorrow: 6h00.
Ben: stays in Nolan, and rests, with no square to watch. Sleep tomorrow: 12h00.
This burns 0 L of fuel, and leaves 151 L.

If a forecast is right, the carrot sprites you'd catch (and why not the rest):
               Ada                  Ben            Pairs
  Bureau  O11  none (out of frame)  none (asleep)  none
  Bureau  Q3   none (out of frame)  none (asleep)  none
  Bureau  T8   none (out of frame)  none (asleep)  none
  Model   P12  none (out of frame)  none (asleep)  none
  Model   Q4   none (out of frame)  none (asleep)  none
  Hattie  M10  none (out of frame)  none (asleep)  none
  Hattie  M4   none (out of frame)  none (asleep)  none

== The end of the summer ======================================================
In 1 night and 689 km: 12 flashes, 0 pictures, 0 pairs: 0 points.
You come home with some nice pictures of stars.
To chase the same storms again, start with --seed 1.

