Ada: drives 369 km to Lamar, arriving at 21:06, and watches S7 through the wide
     lens, 21:06-05:00. Sleep tomorrow: 6h00.
Ben: stays in Nolan, and rests, with no square to watch. Sleep tomorrow: 12h00.
This burns 37 L of fuel, and leaves 183 L.

If a forecast is right, the carrot sprites you'd catch (and why not the rest):
              Ada                     Ben            Pairs
  Bureau  R6  none (behind cloud)     none (asleep)  none
  Model   T9  none (under the storm)  none (asleep)  none
  Hattie  Q6  5% (behind cloud)       none (asleep)  none

Ada: drives 369 km to Lamar, arriving at 21:06, and watches S7 through the wide
     lens, 21:06-05:00. Sleep tomorrow: 6h00.
Ben: drives 200 km to Otis, arriving at 19:14, and watches S7 through the long
     lens, 21:00-05:00. Sleep tomorrow: 7h46.
This burns 57 L of fuel, and leaves 163 L.

If a forecast is right, the carrot sprites you'd catch (and why not the rest):
              Ada                     Ben                  Pairs
  Bureau  R6  none (behind cloud)     65% (out of frame)   none
  Model   T9  none (under the storm)  none (out of frame)  none
  Hattie  Q6  5% (behind cloud)       20% (out of frame)   5% at 58 deg

== Night 1, the morning log ===================================================
There was a strong storm at R8, 23:00-04:00, drifting SE at 30 km/h.

  Time   Sprite     Over  Ada in Lamar     Ben in Otis   Pair
  23:24  wisp       Q7    out of frame     out of frame
  23:25  carrot     P7    out of frame     out of frame
  00:14  column     P8    out of frame     out of frame
  00:32  column     Q7    out of frame     out of frame
  01:01  carrot     Q8    out of frame     out of frame
  01:08  wisp       Q7    out of frame     out of frame
  01:18  column     Q7    out of frame     out of frame
  02:06  jellyfish  R8    out of frame     too close
  02:25  carrot     R8    out of frame     too close
  02:45  carrot     S8    under the storm  too close
  03:29  column     T8    under the storm  CAPTURED
  03:45  carrot     S9    under the storm  too close

12 flashes, 1 picture, 0 pairs: 0 points.

Ada is in Lamar, with 6h00 of sleep to spend.
Ben is in Otis, with 7h46 of sleep to spend.
Fuel: 163 L. Next grant: 0 of 15 points, with 6 nights to go.
Press Enter for today's forecasts, or type map last to see what happened.

== The end of the summer ======================================================
In 1 night and 569 km: 12 flashes, 1 picture, 0 pairs: 0 points.
You come home with some nice pictures of stars.
To chase the same storms again, start with --seed 1.

