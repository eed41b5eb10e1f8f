Room: 2 cards, 90 balls

Prize: line (any one row)
First won between calls 5 and 88, after 64.6 on average.
Chance that it's shared: 100%

Call     Time  First win  Won by now  Shared if won now
   5  0:01:00     <0.01%      <0.01%               100%
   6  0:01:12     <0.01%      <0.01%               100%
   7  0:01:24     <0.01%      <0.01%               100%
   8  0:01:36     <0.01%      <0.01%               100%
   9  0:01:48     <0.01%      <0.01%               100%
  10  0:02:00     <0.01%      <0.01%               100%
  11  0:02:12     <0.01%      <0.01%               100%
  12  0:02:24     <0.01%       0.01%               100%
  13  0:02:36     <0.01%       0.01%               100%
  14  0:02:48     <0.01%       0.01%               100%
  15  0:03:00      0.01%       0.02%               100%
  16  0:03:12      0.01%       0.03%               100%
  17  0:03:24      0.01%       0.04%               100%
  18  0:03:36      0.02%       0.06%               100%
  19  0:03:48      0.02%       0.08%               100%
  20  0:04:00      0.03%       0.11%               100%
  21  0:04:12      0.03%       0.14%               100%
  22  0:04:24      0.04%       0.18%               100%
  23  0:04:36      0.05%       0.23%               100%
  24  0:04:48      0.06%       0.29%               100%  █
  25  0:05:00      0.07%       0.36%               100%  █
  26  0:05:12      0.09%       0.45%               100%  █
  27  0:05:24      0.10%       0.55%               100%  █
  28  0:05:36      0.12%       0.67%               100%  █
  29  0:05:48      0.14%       0.81%               100%  █
  30  0:06:00      0.16%       0.97%               100%  █
  31  0:06:12      0.19%       1.16%               100%  ██
  32  0:06:24      0.21%       1.37%               100%  ██
  33  0:06:36      0.24%       1.62%               100%  ██
  34  0:06:48      0.28%       1.89%               100%  ███
  35  0:07:00      0.31%       2.21%               100%  ███
  36  0:07:12      0.35%       2.56%               100%  ███
  37  0:07:24      0.40%       2.96%               100%  ████
  38  0:07:36      0.44%       3.40%               100%  ████
  39  0:07:48      0.50%       3.90%               100%  █████
  40  0:08:00      0.55%       4.45%               100%  █████
  41  0:08:12      0.61%       5.06%               100%  ██████
  42  0:08:24      0.67%       5.73%               100%  ██████
  43  0:08:36      0.74%       6.47%               100%  ███████
  44  0:08:48      0.81%       7.28%               100%  ███████
  45  0:09:00      0.89%       8.17%               100%  ████████
  46  0:09:12      0.97%       9.14%               100%  █████████
  47  0:09:24      1.06%      10.20%               100%  ██████████
  48  0:09:36      1.15%      11.35%               100%  ███████████
  49  0:09:48      1.24%      12.59%               100%  ███████████
  50  0:10:00      1.34%      13.93%               100%  ████████████
  51  0:10:12      1.44%      15.37%               100%  █████████████
  52  0:10:24      1.55%      16.92%               100%  ██████████████
  53  0:10:36      1.66%      18.58%               100%  ███████████████
  54  0:10:48      1.77%      20.35%               100%  ████████████████
  55  0:11:00      1.89%      22.24%               100%  █████████████████
  56  0:11:12      2.00%      24.24%               100%  ██████████████████
  57  0:11:24      2.12%      26.36%               100%  ███████████████████
  58  0:11:36      2.24%      28.61%               100%  █████████████████████
  59  0:11:48      2.36%      30.97%               100%  ██████████████████████
  60  0:12:00      2.48%      33.44%               100%  ███████████████████████
  61  0:12:12      2.59%      36.03%               100%  ████████████████████████
  62  0:12:24      2.70%      38.74%               100%  █████████████████████████
  63  0:12:36      2.81%      41.54%               100%  ██████████████████████████
  64  0:12:48      2.91%      44.45%               100%  ███████████████████████████
  65  0:13:00      3.00%      47.45%               100%  ███████████████████████████
  66  0:13:12      3.08%      50.53%               100%  ████████████████████████████
  67  0:13:24      3.15%      53.67%               100%  █████████████████████████████
  68  0:13:36      3.20%      56.88%               100%  █████████████████████████████
  69  0:13:48      3.24%      60.12%               100%  ██████████████████████████████
  70  0:14:00      3.27%      63.39%               100%  ██████████████████████████████
  71  0:14:12      3.27%      66.66%               100%  ██████████████████████████████
  72  0:14:24      3.25%      69.91%               100%  ██████████████████████████████
  73  0:14:36      3.21%      73.12%               100%  █████████████████████████████
  74  0:14:48      3.15%      76.27%               100%  █████████████████████████████
  75  0:15:00      3.05%      79.32%               100%  ████████████████████████████
  76  0:15:12      2.93%      82.26%               100%  ███████████████████████████
  77  0:15:24      2.79%      85.04%               100%  ██████████████████████████
  78  0:15:36      2.61%      87.66%               100%  ████████████████████████
  79  0:15:48      2.41%      90.06%               100%  ██████████████████████
  80  0:16:00      2.18%      92.24%               100%  ████████████████████
  81  0:16:12      1.93%      94.17%               100%  ██████████████████
  82  0:16:24      1.66%      95.83%               100%  ███████████████
  83  0:16:36      1.37%      97.20%               100%  █████████████
  84  0:16:48      1.08%      98.28%               100%  ██████████
  85  0:17:00      0.80%      99.08%               100%  ███████
  86  0:17:12      0.53%      99.60%               100%  █████
  87  0:17:24      0.29%      99.89%               100%  ███
  88  0:17:36      0.11%        100%               100%  █

Program: 1 game in 0:18:00
Chance of finishing on time: 100%

Game  Prizes  Over by (95% sure)
   1  line               0:16:24
