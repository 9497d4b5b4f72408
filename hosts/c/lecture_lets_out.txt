Laptops that scan below -85 dBm
           mean kbps      devices and airtime
  time stayers walkers      AP 0      AP 1      AP 2
  20 s     600     600   80  92%    0   0%    0   0%
  40 s     600     600   80  94%    0   0%    0   0%
  60 s     385     385   80 100%    0   0%    0   0%
  80 s     216     216   80 100%    0   0%    0   0%
 100 s     195     195   80 100%    0   0%    0   0%
 120 s     196     196   80 100%    0   0%    0   0%
 140 s     196     196   80 100%    0   0%    0   0%
Gaps: 0, the longest 0 ms.
42 slow, distant devices have 72% of channel 1. The worst are:
  device 67, 46 m from AP 0 at -78 dBm, though AP 2 gives -45 dBm
  device 68, 47 m from AP 0 at -78 dBm, though AP 2 gives -46 dBm
  device 70, 47 m from AP 0 at -78 dBm, though AP 2 gives -47 dBm

Laptops that scan below -67 dBm
           mean kbps      devices and airtime
  time stayers walkers      AP 0      AP 1      AP 2
  20 s     600     600   80  92%    0   0%    0   0%
  40 s     600     600   79  92%    1   1%    0   0%
  60 s     600     600   53  64%   27  33%    0   0%
  80 s     600     600   23  28%   40  54%   17  20%
 100 s     600     600   20  23%   25  38%   35  40%
 120 s     600     600   20  23%   25  40%   35  40%
 140 s     600     600   20  23%   25  40%   35  40%
Gaps: 95, the longest 300 ms.
Slow, distant devices don't have most of any channel.
