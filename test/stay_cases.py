#!/usr/bin/env python3
"""Checks the rows and the counts of some small searches with --stay. The owner worked these out."""
import os
import subprocess

LONE = "--gm 96200 --radius 6200 --reach 12000 --speed 3 --samples 1"
DEIMOS = "--gm 96200 --radius 6200 --period 30.3h --reach 40000 --speed 7 --samples 1"
PHOBOS = "--gm 711200 --radius 11100 --period 27554s --reach 12400 --speed 16 --samples 4"
SMALL = "--gm 0.29 --radius 76 --period 40900s --reach 400 --speed 0.125 --samples 1"
ROUGH = "--gm 96200 --radius 6200 --reach 8000 --speed 4 --samples 1 --flight 1h --steps 2"


def check(options, progress, rows):
    """`progress` has some lines of standard error, which follow one another."""
    result = subprocess.run([os.environ["PROGRAM"], *options.split()],
                            check=True, capture_output=True, text=True)
    header = "depth,key,x,y,vx,vy,stayed,tried,nearest,farthest"
    assert result.stdout == "".join(f"{row}\n" for row in [header, *rows.split()]), options
    assert "\n".join(line.strip() for line in progress.strip().splitlines()) in result.stderr, options


check(f"{DEIMOS} --depth 6 --last --stay 30d", """
    depth 6: kept 54 of 56 boxes
    depth 6: 117 of 110592 samples stay, in 18 boxes""", """
    6,69,-24140.625,-7734.375,-0.79296875,3.74609375,1,2048,23640,34820
    6,70,-4023.4375,-29648.4375,-2.720703125,0.560546875,1,2048,22920,34350
    6,71,-6914.0625,-15507.8125,-2.638671875,1.681640625,24,2048,14500,19330
    6,75,-7246.09375,-5800.78125,1.5244140625,-2.0712890625,2,2048,7230,9429
    6,79,-13623.046875,-1318.359375,0.54345703125,3.56494140625,2,2048,9866,20100
    6,90,-478.515625,10615.234375,3.69482421875,-0.02392578125,2,2048,10090,14890
    6,92,-21884.765625,12021.484375,1.23388671875,3.53076171875,1,2048,23800,39020
    6,94,-17285.15625,5800.78125,0.7177734375,3.4931640625,27,2048,17540,22510
    6,96,4052.734375,-22041.015625,-2.59423828125,-0.73486328125,1,2048,14080,22600
    6,97,12226.5625,-5898.4375,-1.408203125,-3.376953125,19,2048,13160,19820
    6,99,22197.265625,-18388.671875,-1.46630859375,-3.33935546875,2,2048,25700,37060
    6,101,224.609375,-14150.390625,-2.94970703125,0.16748046875,1,2048,9199,14650
    6,105,12685.546875,-1689.453125,0.78271484375,-3.53759765625,2,2048,6957,20490
    6,109,6376.953125,-1318.359375,0.54345703125,3.56494140625,1,2048,6297,7395
    6,116,4482.421875,5576.171875,-2.19775390625,2.83349609375,1,2048,6406,10930
    6,120,2421.875,17578.125,3.03515625,-0.51953125,26,2048,16100,20350
    6,121,9423.828125,24384.765625,2.59423828125,-1.49365234375,3,2048,21500,31630
    6,124,791.015625,10205.078125,3.72900390625,0.10595703125,1,2048,8655,15150""")

check(f"{LONE} --depth 3 --flight 1h --stay 10h", """
    depth 1: kept 2 of 2 boxes
    depth 1: 188 of 16384 samples stay, in 2 boxes
    depth 2: kept 4 of 4 boxes
    depth 2: 410 of 32768 samples stay, in 4 boxes
    depth 3: kept 8 of 8 boxes
    depth 3: 384 of 32768 samples stay, in 8 boxes""", """
    1,2,-11157.71484375,2211.9140625,0.629150390625,2.858642578125,90,8192,11240,11810
    1,3,10580.56640625,-5311.5234375,1.267822265625,2.548095703125,98,8192,11750,11860
    2,4,-6080.56640625,-9455.56640625,-2.468994140625,1.576904296875,98,8192,11230,11330
    2,5,-10782.71484375,1480.95703125,-0.308349609375,-2.953857421875,99,8192,10510,11220
    2,6,6634.27734375,-9607.91015625,-2.392822265625,-1.510986328125,95,8192,10800,11920
    2,7,3848.14453125,10615.72265625,-2.719482421875,1.051025390625,118,8192,11030,11510
    3,8,-8065.4296875,-6512.6953125,-2.007568359375,2.34228515625,59,4096,10230,11060
    3,9,-8405.2734375,-8024.4140625,1.962158203125,-1.97607421875,40,4096,10210,11650
    3,10,-8739.2578125,6161.1328125,-1.827392578125,-2.40673828125,51,4096,10440,11280
    3,11,-9720.703125,5255.859375,1.39306640625,2.6572265625,45,4096,11020,11860
    3,12,1713.8671875,-10666.9921875,-2.987548828125,-0.50830078125,60,4096,10790,11520
    3,13,7417.96875,-7558.59375,2.1416015625,2.138671875,41,4096,10550,10820
    3,14,5434.5703125,9987.3046875,-2.382568359375,1.59228515625,46,4096,9995,12100
    3,15,9158.203125,5501.953125,1.42529296875,-2.6806640625,42,4096,10320,11580""")

check(f"{PHOBOS} --depth 22 --last --stay 1h", """
    depth 21: kept 71 of 308 boxes
    depth 22: kept 23 of 142 boxes
    depth 22: 33 of 736 samples stay, in 13 boxes""", """
    22,4510605,-10607.8125,-7314.0625,-4.125,9.625,2,32,11330,12880
    22,4510606,-10256.640625,-7737.890625,-4.59375,9.46875,3,32,11530,13140
    22,4510607,-10256.640625,-7350.390625,-4.59375,9.46875,5,32,11580,12640
    22,4510622,-10256.640625,-6962.890625,-4.59375,9.46875,4,32,11510,12400
    22,4510623,-10365.625,-6296.875,-4.25,9.75,2,32,11480,12270
    22,4510628,-9844.921875,-7374.609375,-5.03125,9.15625,1,32,11350,12300
    22,4510631,-9408.984375,-7229.296875,-5.40625,9.03125,2,32,11300,12340
    22,4510637,-9820.703125,-7108.203125,-4.96875,9.34375,5,32,11410,12390
    22,4510646,-9505.859375,-6938.671875,-5.15625,9.28125,1,32,11180,12220
    22,4510647,-9505.859375,-6551.171875,-5.15625,9.28125,1,32,11160,12260
    22,4512039,-11019.53125,-7192.96875,-3.9375,9.8125,4,32,11870,13160
    22,4512054,-10910.546875,-6890.234375,-3.78125,9.90625,2,32,11600,13180
    22,6271771,-896.09375,12327.34375,9.4375,0.9375,1,32,11270,12400""")

check(f"{SMALL} --depth 60 --memory 4K --last --stay 7d", """
    depth 8: kept 123 of 152 boxes
    depth 8: 57 of 125952 samples stay, in 17 boxes
    depth 8: finer steps leave no start in 1 of those boxes
    stopped at the memory limit: depth 8 is complete""", """
    8,282,-94.921875,-319.921875,-0.0482177734375,0.0347900390625,2,1024,216.1,397.3
    8,284,-41.40625,-77.34375,-0.069580078125,0.033447265625,2,1024,87.01,168.1
    8,286,-149.8046875,-199.4140625,-0.03985595703125,0.05596923828125,6,1024,195.3,316.3
    8,287,-193.359375,-193.359375,-0.0311279296875,0.0704345703125,1,1024,227.6,355.3
    8,376,-76.3671875,74.0234375,0.04461669921875,0.05352783203125,8,1024,103.6,132.3
    8,377,-175,125,0.0234375,0.0703125,4,1024,181.5,292
    8,378,-27.734375,91.015625,0.0655517578125,0.0167236328125,1,1024,81.99,118.2
    8,380,-84.1796875,297.4609375,0.05096435546875,0.03155517578125,1,1024,222.9,397.7
    8,387,21.875,-259.375,-0.0537109375,-0.0087890625,2,1024,193.6,280.1
    8,389,44.3359375,-81.0546875,-0.06732177734375,-0.03375244140625,3,1024,91.61,167.3
    8,390,196.2890625,-189.2578125,-0.02740478515625,-0.07122802734375,3,1024,201.8,363.7
    8,391,42.1875,-157.8125,-0.05419921875,-0.02197265625,6,1024,135.5,173.4
    8,398,225.78125,-125.78125,-0.022216796875,-0.081298828125,1,1024,230.8,383.5
    8,450,122.8515625,9.1796875,-0.00054931640625,-0.06781005859375,1,1024,77.44,147.5
    8,480,193.75,118.75,0.021484375,-0.076171875,8,1024,203.9,394.8
    8,481,68.75,143.75,0.044921875,-0.037109375,7,1024,104.5,171.5""")

check(f"{PHOBOS} --depth 22 --last --stay 30d", """
    depth 22: kept 23 of 142 boxes
    depth 22: 0 of 736 samples stay, in 0 boxes""", "")

check(f"{DEIMOS} --depth 6 --last --stay 30d --best 7", """
    depth 6: 117 of 110592 samples stay, in 18 boxes""", """
    6,94,-17285.15625,5800.78125,0.7177734375,3.4931640625,27,2048,17540,22510
    6,120,2421.875,17578.125,3.03515625,-0.51953125,26,2048,16100,20350
    6,71,-6914.0625,-15507.8125,-2.638671875,1.681640625,24,2048,14500,19330
    6,97,12226.5625,-5898.4375,-1.408203125,-3.376953125,19,2048,13160,19820
    6,121,9423.828125,24384.765625,2.59423828125,-1.49365234375,3,2048,21500,31630
    6,99,22197.265625,-18388.671875,-1.46630859375,-3.33935546875,2,2048,25700,37060
    6,90,-478.515625,10615.234375,3.69482421875,-0.02392578125,2,2048,10090,14890""")

check(f"{LONE} --depth 3 --flight 1h --stay 10h --best 3", "", """
    1,3,10580.56640625,-5311.5234375,1.267822265625,2.548095703125,98,8192,11750,11860
    1,2,-11157.71484375,2211.9140625,0.629150390625,2.858642578125,90,8192,11240,11810
    2,7,3848.14453125,10615.72265625,-2.719482421875,1.051025390625,118,8192,11030,11510
    2,5,-10782.71484375,1480.95703125,-0.308349609375,-2.953857421875,99,8192,10510,11220
    2,4,-6080.56640625,-9455.56640625,-2.468994140625,1.576904296875,98,8192,11230,11330
    3,12,1713.8671875,-10666.9921875,-2.987548828125,-0.50830078125,60,4096,10790,11520
    3,8,-8065.4296875,-6512.6953125,-2.007568359375,2.34228515625,59,4096,10230,11060
    3,10,-8739.2578125,6161.1328125,-1.827392578125,-2.40673828125,51,4096,10440,11280""")

check(f"{PHOBOS} --depth 22 --last --stay 1h --best 20", "", """
    22,4510607,-10256.640625,-7350.390625,-4.59375,9.46875,5,32,11580,12640
    22,4510637,-9820.703125,-7108.203125,-4.96875,9.34375,5,32,11410,12390
    22,4512039,-11019.53125,-7192.96875,-3.9375,9.8125,4,32,11870,13160
    22,4510622,-10256.640625,-6962.890625,-4.59375,9.46875,4,32,11510,12400
    22,4510606,-10256.640625,-7737.890625,-4.59375,9.46875,3,32,11530,13140
    22,4512054,-10910.546875,-6890.234375,-3.78125,9.90625,2,32,11600,13180
    22,4510623,-10365.625,-6296.875,-4.25,9.75,2,32,11480,12270
    22,4510605,-10607.8125,-7314.0625,-4.125,9.625,2,32,11330,12880
    22,4510631,-9408.984375,-7229.296875,-5.40625,9.03125,2,32,11300,12340
    22,4510628,-9844.921875,-7374.609375,-5.03125,9.15625,1,32,11350,12300
    22,6271771,-896.09375,12327.34375,9.4375,0.9375,1,32,11270,12400
    22,4510646,-9505.859375,-6938.671875,-5.15625,9.28125,1,32,11180,12220
    22,4510647,-9505.859375,-6551.171875,-5.15625,9.28125,1,32,11160,12260""")

check(f"{LONE} --depth 6 --last --flight 1s --stay 1s --best 5", "", """
    6,93,-11976.5625,11976.5625,2.30859375,1.72265625,2048,2048,16940,16940
    6,98,11976.5625,-11976.5625,-2.07421875,-1.34765625,2048,2048,16940,16940
    6,106,11976.5625,-11976.5625,0.92578125,-1.34765625,2048,2048,16940,16940
    6,110,11976.5625,-11976.5625,0.92578125,1.65234375,2048,2048,16940,16940
    6,89,-11976.5625,11976.5625,2.30859375,-1.27734375,2048,2048,16930,16940""")

check(f"{PHOBOS} --depth 22 --last --stay 30d --best 5", "samples stay, in 0 boxes", "")

# With its own steps, box 1603228 has a safer sample than this, which really hits Phobos in a week.
check("--gm 711200 --radius 11100 --period 27554s --reach 50000 --last --stay 30d --best 20", """
    depth 20: 18975 of 5732864 samples stay, in 1538 boxes""", """
    20,1173309,-21667.48046875,-9191.89453125,-2.6539855078862837,12.35004497463711,67,256,22640,37180
    20,1605284,21655.2734375,-9204.1015625,-3.020695449256988,-12.244382788140467,65,256,22420,37100
    20,1972418,21838.37890625,8337.40234375,2.790724808058411,-12.437060892928463,65,256,22420,40700
    20,1173375,-21777.34375,-1464.84375,-0.1491701456423204,12.679462379597233,61,256,21460,33270
    20,1540443,-21740.72265625,8947.75390625,2.6042621260055103,12.38733751104769,60,256,22680,37250
    20,1605350,21533.203125,-2587.890625,-0.8204358010327621,-12.604877306776073,60,256,21620,32730
    20,1540377,-21655.2734375,1098.6328125,0.1864626820529005,12.642169843186654,59,256,21540,32020
    20,1972352,21325.68359375,2795.41015625,0.9633905239399859,-12.524076811219816,58,256,21410,31750
    20,1972333,18725.5859375,12475.5859375,4.040024777812844,-10.951574859240356,57,256,20800,29680
    20,1540596,-18371.58203125,12121.58203125,3.8722083639652336,11.01994450932642,56,256,20350,32600
    20,1173394,-18261.71875,-12011.71875,-3.928147168581104,10.889420631889388,56,256,20330,28810
    20,1605131,18408.203125,-11962.890625,-4.002732241402264,-11.013729086591322,55,256,20500,32990
    20,1603228,12341.30859375,-8532.71484375,-4.804521774229736,-9.54067389837341,54,256,14370,18600
    20,1970426,12219.23828125,8093.26171875,4.854245156110509,-9.478519671022442,54,256,13940,17510
    20,1158380,-427.24609375,-27990.72265625,-8.54620626075794,0.09323134102645025,52,256,20680,37210
    20,1973302,15588.37890625,17712.40234375,5.973021248427912,-9.25476445255896,51,256,20320,40330
    20,1559057,-10900.87890625,27600.09765625,7.62632369596363,5.873574484666365,50,256,22480,38420
    20,1172425,-15417.48046875,-18566.89453125,-5.8362819482557855,9.167748534267607,50,256,20600,37210
    20,1602022,9033.203125,-15087.890625,-7.185028681771766,-6.24028442603707,50,256,14790,18850
    20,1972358,21594.23828125,4968.26171875,1.6719487157410078,-12.660816111391943,49,256,21870,40600""")

check(f"{ROUGH} --depth 4 --last --stay 5h", """
    depth 4: 54 of 65536 samples stay, in 9 boxes
    depth 4: finer steps leave no start in 2 of those boxes""", """
    4,17,-5105.46875,-5371.09375,-2.455078125,2.458984375,7,4096,7267,8255
    4,18,-7466.796875,-1.953125,0.0087890625,-3.4091796875,4,4096,7186,8085
    4,20,-5191.40625,5246.09375,-2.388671875,-2.513671875,7,4096,7169,8205
    4,23,-5525.390625,4041.015625,2.0771484375,3.0341796875,8,4096,6773,8226
    4,24,6158.203125,-3876.953125,-1.8037109375,-2.9716796875,6,4096,7127,8007
    4,29,5316.40625,5082.03125,-2.369140625,2.560546875,9,4096,7284,8165
    4,30,6175.78125,2597.65625,1.498046875,-3.400390625,4,4096,6680,8088""")

check(f"{ROUGH} --depth 4 --last --stay 5h --best 6", """
    depth 4: 54 of 65536 samples stay, in 9 boxes
    depth 4: finer steps leave no start in 2 of those boxes""", """
    4,29,5316.40625,5082.03125,-2.369140625,2.560546875,9,4096,7284,8165
    4,23,-5525.390625,4041.015625,2.0771484375,3.0341796875,8,4096,6773,8226
    4,17,-5105.46875,-5371.09375,-2.455078125,2.458984375,7,4096,7267,8255
    4,20,-5191.40625,5246.09375,-2.388671875,-2.513671875,7,4096,7169,8205
    4,24,6158.203125,-3876.953125,-1.8037109375,-2.9716796875,6,4096,7127,8007
    4,18,-7466.796875,-1.953125,0.0087890625,-3.4091796875,4,4096,7186,8085""")

# At this depth the default count has doubled, and so has the finer one.
check("--gm 96200 --radius 6200 --reach 6425 --speed 4 --samples 4 --depth 22 --last --stay 3h", """
    depth 22: 61 of 4320 samples stay, in 42 boxes
    depth 22: finer steps leave no start in 1 of those boxes""", """
    22,4756307,-5377.1728515625,-3243.8720703125,2.0234375,-3.3671875,2,32,6279,6379
    22,4756310,-5276.7822265625,-3545.0439453125,2.1484375,-3.2421875,4,32,6316,6398
    22,4756325,-5182.666015625,-3752.099609375,2.234375,-3.140625,1,32,6234,6416
    22,4786454,-6035.986328125,-1995.263671875,1.171875,-3.703125,1,32,6256,6424
    22,4788361,-6255.5908203125,-1361.5478515625,0.8046875,-3.7734375,1,32,6281,6409
    22,4788362,-6148.92578125,-1530.95703125,0.90625,-3.78125,2,32,6251,6374
    22,4788368,-6268.1396484375,-1047.8271484375,0.6640625,-3.8203125,1,32,6256,6373
    22,4788369,-6337.158203125,-890.966796875,0.546875,-3.828125,1,32,6332,6404
    22,4788488,-6299.51171875,-778.02734375,0.46875,-3.84375,1,32,6215,6349
    22,4788489,-6381.0791015625,-432.9345703125,0.2734375,-3.8671875,4,32,6374,6412
    22,4788497,-6381.0791015625,-31.3720703125,0.0234375,-3.8671875,3,32,6283,6383
    22,5322486,-3363.0859375,5370.8984375,-3.3125,-2.0625,2,32,6331,6385
    22,5322492,-3557.5927734375,5276.7822265625,-3.2109375,-2.1953125,1,32,6329,6414
    22,5460862,-1694.091796875,6111.279296875,-3.734375,-1.046875,1,32,6235,6346
    22,5469458,-1355.2734375,6174.0234375,-3.8125,-0.8125,1,32,6273,6353
    22,5469494,-991.357421875,6211.669921875,-3.859375,-0.671875,2,32,6222,6407
    22,5469495,-928.61328125,6299.51171875,-3.84375,-0.53125,1,32,6287,6410
    22,5470035,-583.5205078125,6318.3349609375,-3.8828125,-0.3359375,1,32,6319,6399
    22,5470068,-225.87890625,6199.12109375,-3.96875,-0.15625,1,32,6202,6427
    22,5470071,-138.037109375,6261.865234375,-3.921875,-0.109375,1,32,6239,6320
    22,7112841,94.1162109375,-6205.3955078125,3.9609375,0.0703125,1,32,6204,6369
    22,7112842,357.6416015625,-6268.1396484375,3.9140625,0.1796875,1,32,6221,6365
    22,7112878,621.1669921875,-6330.8837890625,3.8671875,0.4140625,2,32,6308,6422
    22,7113416,828.22265625,-6299.51171875,3.84375,0.53125,1,32,6266,6375
    22,7113418,1007.04345703125,-6265.00244140625,3.83984375,0.61328125,2,32,6314,6348
    22,7113452,1380.37109375,-6249.31640625,3.78125,0.84375,1,32,6376,6409
    22,7113453,1355.2734375,-6174.0234375,3.8125,0.8125,1,32,6273,6353
    22,7113455,1493.310546875,-6111.279296875,3.796875,0.921875,2,32,6269,6296
    22,7122559,3024.267578125,-5634.423828125,3.390625,1.828125,1,32,6225,6397
    22,7260419,3450.927734375,-5358.349609375,3.234375,2.109375,1,32,6215,6383
    22,7260424,3294.0673828125,-5439.9169921875,3.3203125,2.0234375,1,32,6339,6377
    22,7260425,3363.0859375,-5370.8984375,3.3125,2.0625,1,32,6331,6385
    22,7794415,6399.90234375,376.46484375,-0.21875,3.84375,1,32,6258,6413
    22,7794423,6268.1396484375,771.7529296875,-0.4765625,3.8828125,3,32,6315,6379
    22,7794540,6205.3955078125,884.6923828125,-0.5546875,3.8984375,2,32,6268,6403
    22,7794541,6199.12109375,1179.58984375,-0.71875,3.84375,1,32,6302,6361
    22,7794542,6293.2373046875,947.4365234375,-0.5703125,3.8515625,2,32,6359,6411
    22,7794548,6092.4560546875,1348.9990234375,-0.8203125,3.8515625,1,32,6215,6343
    22,7796022,5577.9541015625,2967.7978515625,-1.8359375,3.4296875,1,32,6242,6323
    22,7826604,5232.861328125,3400.732421875,-2.109375,3.328125,1,32,6202,6375
    22,7826605,5364.6240234375,3482.2998046875,-2.1015625,3.2578125,1,32,6374,6412""")
