Ada: drives 169 km to Kiowa, arriving at 18:53, and watches S7 through the wide
     lens, 22:30-04:15. Sleep tomorrow: 10h22.
Ben: drives 169 km to Kiowa, arriving at 18:53, and watches S7 through the wide
     lens, 22:30-04:15. Sleep tomorrow: 10h22.
This burns 34 L of fuel, and leaves 186 L.

If a forecast is right, the carrot sprites you'd catch (and why not the rest):
              Ada                  Ben                  Pairs
  Bureau  R6  5% (behind cloud)    5% (behind cloud)    5% at 0 deg
  Model   T9  65% (out of frame)   65% (out of frame)   65% at 0 deg
  Hattie  Q6  none (out of frame)  none (out of frame)  none

== Night 1, the morning log ===================================================
There was a strong storm at R8, 23:00-04:00, drifting SE at 30 km/h.

  Time   Sprite     Over  Ada in Kiowa  Ben in Kiowa  Pair
  23:24  wisp       Q7    too close     too close
  23:25  carrot     P7    out of frame  out of frame
  00:14  column     P8    too close     too close
  00:32  column     Q7    too close     too close
  01:01  carrot     Q8    too close     too close
  01:08  wisp       Q7    behind cloud  behind cloud
  01:18  column     Q7    behind cloud  behind cloud
  02:06  jellyfish  R8    too close     too close
  02:25  carrot     R8    behind cloud  behind cloud
  02:45  carrot     S8    behind cloud  behind cloud
  03:29  column     T8    behind cloud  behind cloud
  03:45  carrot     S9    CAPTURED      CAPTURED      0 deg, no use

12 flashes, 2 pictures, 1 pair: 0 points.

Ada is in Kiowa, with 10h22 of sleep to spend.
Ben is in Kiowa, with 10h22 of sleep to spend.
Fuel: 186 L. Next grant: 0 of 15 points, with 6 nights to go.
Press Enter for today's forecasts, or type map last to see what happened.

== The end of the summer ======================================================
In 1 night and 338 km: 12 flashes, 2 pictures, 1 pair: 0 points.
You come home with some nice pictures of stars.
To chase the same storms again, start with --seed 1.

