contains nuts: earned
  total 10.1% to 12.0%
  hazelnuts adds 10.1% to 12.0%
    bar > granola > hazelnuts (9.0% to 9.5% of the bar)
    bar > coating > praline > hazelnuts (0.6% to 3.0% of the bar)
low sugar: ruled_out
  total 8.7% to 13.5%
  honey adds 7.2% to 11.4%
    bar > granola > honey (9.0% to 14.3% of the bar)
  sugar adds 0.4% to 2.0%
    bar > coating > praline > sugar (0.4% to 2.0% of the bar)
mostly organic: uncertain
  may be replaced by organic
  total 91.2% to 96.5%
  oats adds 67.5% to 76.0%
    bar > granola > oats (67.5% to 76.0% of the bar)
  honey adds 9.0% to 14.3%
    bar > granola > honey (9.0% to 14.3% of the bar)
organic: uncertain
  total 91.2% to 96.5%
  oats adds 67.5% to 76.0%
    bar > granola > oats (67.5% to 76.0% of the bar)
  honey adds 9.0% to 14.3%
    bar > granola > honey (9.0% to 14.3% of the bar)
Certain: contains nuts, mostly organic
