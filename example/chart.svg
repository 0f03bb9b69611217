<svg xmlns="http://www.w3.org/2000/svg" width="1000" height="980" viewBox="0 0 1000 980" role="img">
<title>No verdict yet: 3 errors in 61 files</title>
<desc>44 more clean files would accept the batch, at file 105.</desc>
<style>
svg { color: #1f2937; font: 12px Helvetica, Arial, sans-serif; }
text, circle { fill: currentColor; }
polyline { fill: none; stroke: currentColor; stroke-linecap: round; stroke-linejoin: round; }
.accept { color: #0b7a75; }
.reject { color: #c2410c; }
.inconclusive { color: #7c5cb0; }
.work { color: #2557a7; }
.headline { font-size: 26px; font-weight: bold; }
.explanation { font-size: 15px; }
.title { font-size: 15px; font-weight: bold; }
.terms, .tick, .caption, .key { color: #596273; }
.terms, .caption { font-size: 13px; }
.across, .caption, .span { text-anchor: middle; }
.up { text-anchor: end; }
.grid { stroke-opacity: 0.09; }
.zone { fill: currentColor; fill-opacity: 0.1; }
.zone-name { font-size: 18px; font-weight: bold; letter-spacing: 2px; }
.zone-name.accept { text-anchor: end; }
.boundary { stroke-width: 1.75; }
.limit { stroke-width: 5; stroke-opacity: 0.4; }
.span { font-size: 11px; }
.steps { stroke-width: 3; }
.ahead { stroke-width: 2; stroke-dasharray: 1 5; }
.end, .mark { stroke: #fff; stroke-width: 2; }
.goal { fill: #fff; stroke: #0b7a75; stroke-width: 2.5; }
.curve { stroke-width: 2.5; }
.aside { stroke-width: 1.25; stroke-opacity: 0.8; }
.ceiling { stroke-dasharray: 5 5; stroke-opacity: 0.5; }
.note { font-weight: bold; paint-order: stroke; stroke: #fff; stroke-width: 4; stroke-linejoin: round; }
.warning { color: #92400e; font-size: 14px; }
</style>
<rect width="100%" height="100%" fill="#fff"/>
<text class="headline unfinished" x="70" y="50">No verdict yet: 3 errors in 61 files</text>
<text class="explanation" x="70" y="77">44 more clean files would accept the batch, at file 105.</text>
<text class="terms" x="70" y="100">Acceptable error rate 2% (risk of rejecting: 5%). Unacceptable error rate 8% (risk of accepting: 10%).</text>
<g id="staircase">
<polygon class="zone accept" points="183.416,554 960,351.813 960,554 183.416,554"/>
<polyline class="boundary accept" points="183.416,554 960,351.813"/>
<text class="zone-name accept" x="946" y="540">ACCEPT</text>
<polygon class="zone reject" points="70,457.811 960,226.096 960,184 70,184"/>
<polyline class="boundary reject" points="70,457.811 960,226.096"/>
<text class="zone-name reject" x="84" y="212">REJECT</text>
<text class="title" x="70" y="144">Errors found, file by file</text>
<polyline class="grid" points="70,554 70,184"/>
<text class="tick across" x="70" y="572">0</text>
<polyline class="grid" points="188.667,554 188.667,184"/>
<text class="tick across" x="188.667" y="572">20</text>
<polyline class="grid" points="307.333,554 307.333,184"/>
<text class="tick across" x="307.333" y="572">40</text>
<polyline class="grid" points="426,554 426,184"/>
<text class="tick across" x="426" y="572">60</text>
<polyline class="grid" points="544.667,554 544.667,184"/>
<text class="tick across" x="544.667" y="572">80</text>
<polyline class="grid" points="663.333,554 663.333,184"/>
<text class="tick across" x="663.333" y="572">100</text>
<polyline class="grid" points="782,554 782,184"/>
<text class="tick across" x="782" y="572">120</text>
<polyline class="grid" points="900.667,554 900.667,184"/>
<text class="tick across" x="900.667" y="572">140</text>
<polyline class="grid" points="70,528.483 960,528.483"/>
<text class="tick up" x="61" y="532.483">0</text>
<polyline class="grid" points="70,493.042 960,493.042"/>
<text class="tick up" x="61" y="497.042">1</text>
<polyline class="grid" points="70,457.602 960,457.602"/>
<text class="tick up" x="61" y="461.602">2</text>
<polyline class="grid" points="70,422.161 960,422.161"/>
<text class="tick up" x="61" y="426.161">3</text>
<polyline class="grid" points="70,386.72 960,386.72"/>
<text class="tick up" x="61" y="390.72">4</text>
<polyline class="grid" points="70,351.28 960,351.28"/>
<text class="tick up" x="61" y="355.28">5</text>
<polyline class="grid" points="70,315.839 960,315.839"/>
<text class="tick up" x="61" y="319.839">6</text>
<polyline class="grid" points="70,280.398 960,280.398"/>
<text class="tick up" x="61" y="284.398">7</text>
<polyline class="grid" points="70,244.958 960,244.958"/>
<text class="tick up" x="61" y="248.958">8</text>
<polyline class="grid" points="70,209.517 960,209.517"/>
<text class="tick up" x="61" y="213.517">9</text>
<text class="caption" x="515" y="594">Files checked, up to the maximum of 150</text>
<g class="legend">
<polyline class="steps" points="70,166 90,166"/>
<text class="key" x="97" y="170">Errors so far</text>
<polyline class="boundary accept" points="196.6,166 216.6,166"/>
<text class="key" x="223.6" y="170">Accept line</text>
<polyline class="boundary reject" points="310.8,166 330.8,166"/>
<text class="key" x="337.8" y="170">Reject line</text>
<polyline class="limit" points="425,166 445,166"/>
<text class="key" x="452" y="170">Whole-number limit, and the files that it holds for</text>
<polyline class="ahead" points="787.2,166 807.2,166"/>
<text class="key" x="814.2" y="170">Shortest way to accept</text>
</g>
<polyline class="limit accept" points="283.6,528.483 414.133,528.483"/>
<text class="span accept" x="348.867" y="544.483">36–58</text>
<polyline class="limit accept" points="420.067,493.042 550.6,493.042"/>
<text class="span accept" x="485.333" y="509.042">59–81</text>
<polyline class="limit accept" points="556.533,457.602 687.067,457.602"/>
<text class="span accept" x="621.8" y="473.602">82–104</text>
<polyline class="limit accept" points="693,422.161 823.533,422.161"/>
<text class="span accept" x="758.267" y="438.161">105–127</text>
<polyline class="limit accept" points="829.467,386.72 960,386.72"/>
<text class="span accept" x="894.733" y="402.72">128–150</text>
<polyline class="limit reject" points="87.8,422.161 206.467,422.161"/>
<text class="span reject" x="147.133" y="414.161">3–23</text>
<polyline class="limit reject" points="212.4,386.72 342.933,386.72"/>
<text class="span reject" x="277.667" y="378.72">24–46</text>
<polyline class="limit reject" points="348.867,351.28 473.467,351.28"/>
<text class="span reject" x="411.167" y="343.28">47–68</text>
<polyline class="limit reject" points="479.4,315.839 609.933,315.839"/>
<text class="span reject" x="544.667" y="307.839">69–91</text>
<polyline class="limit reject" points="615.867,280.398 746.4,280.398"/>
<text class="span reject" x="681.133" y="272.398">92–114</text>
<polyline class="limit reject" points="752.333,244.958 882.867,244.958"/>
<text class="span reject" x="817.6" y="236.958">115–137</text>
<polyline class="limit reject" points="888.8,209.517 960,209.517"/>
<text class="span reject" x="924.4" y="201.517">138–150</text>
<polyline class="ahead" points="431.933,422.161 693,422.161"/>
<circle class="goal" cx="693" cy="422.161" r="6"/>
<polyline class="steps" points="70,528.483 135.267,528.483 141.2,493.042 248,493.042 253.933,457.602 342.933,457.602 348.867,422.161 431.933,422.161"/>
<circle class="end unfinished" cx="431.933" cy="422.161" r="7"/>
</g>
<g id="acceptance">
<polygon class="zone accept" points="70,697.037 73.375,697.038 76.75,697.044 80.125,697.066 83.5,697.12 86.875,697.231 90.25,697.426 93.625,697.739 97,698.201 100.375,698.846 103.75,699.704 107.125,700.802 110.5,702.162 113.875,703.802 117.25,705.734 120.625,707.965 124,710.495 127.375,713.321 127.857,713.748 130.75,716.434 134.125,719.822 137.5,723.469 140.875,727.357 144.25,731.464 147.625,735.767 151,740.243 154.375,744.867 157.75,749.615 161.125,754.461 164.5,759.382 167.875,764.353 171.25,769.354 174.625,774.362 178,779.358 181.375,784.324 184.75,789.243 188.125,794.1 191.5,798.881 194.875,803.574 198.25,808.168 201.625,812.655 205,817.027 208.375,821.278 211.75,825.401 215.125,829.395 218.5,833.254 221.875,836.979 225.25,840.567 228.625,844.018 232,847.333 235.375,850.513 238.75,853.559 242.125,856.474 245.5,859.261 248.875,861.921 252.25,864.459 255.625,866.878 259,869.181 262.375,871.372 265.75,873.455 269.125,875.434 272.5,877.313 275.875,879.096 279.25,880.787 282.625,882.39 286,883.908 289.375,885.345 292.75,886.706 296.125,887.994 299.5,889.211 301.429,889.877 302.875,890.363 306.25,891.451 309.625,892.48 313,893.452 316.375,894.37 319.75,895.237 323.125,896.056 326.5,896.829 329.875,897.559 333.25,898.248 336.625,898.898 340,899.512 343.375,900.092 346.75,900.638 350.125,901.154 353.5,901.641 356.875,902.101 360.25,902.535 363.625,902.944 367,903.331 370.375,903.695 373.75,904.039 377.125,904.364 380.5,904.671 383.875,904.961 387.25,905.234 390.625,905.493 394,905.736 397.375,905.967 400.75,906.184 404.125,906.39 407.5,906.584 410.875,906.767 414.25,906.941 417.625,907.105 421,907.259 424.375,907.406 427.75,907.544 431.125,907.675 434.5,907.798 437.875,907.915 441.25,908.026 444.625,908.13 448,908.229 451.375,908.323 454.75,908.411 458.125,908.495 461.5,908.575 464.875,908.65 468.25,908.721 471.625,908.788 475,908.851 475,910 70,910"/>
<text class="title" x="70" y="640">Chance of acceptance</text>
<polyline class="grid" points="70,910 70,680"/>
<text class="tick across" x="70" y="928">0%</text>
<polyline class="grid" points="127.857,910 127.857,680"/>
<text class="tick across" x="127.857" y="928">2%</text>
<polyline class="grid" points="185.714,910 185.714,680"/>
<text class="tick across" x="185.714" y="928">4%</text>
<polyline class="grid" points="243.571,910 243.571,680"/>
<text class="tick across" x="243.571" y="928">6%</text>
<polyline class="grid" points="301.429,910 301.429,680"/>
<text class="tick across" x="301.429" y="928">8%</text>
<polyline class="grid" points="359.286,910 359.286,680"/>
<text class="tick across" x="359.286" y="928">10%</text>
<polyline class="grid" points="417.143,910 417.143,680"/>
<text class="tick across" x="417.143" y="928">12%</text>
<polyline class="grid" points="475,910 475,680"/>
<text class="tick across" x="475" y="928">14%</text>
<polyline class="grid" points="70,910 475,910"/>
<text class="tick up" x="61" y="914">0%</text>
<polyline class="grid" points="70,856.759 475,856.759"/>
<text class="tick up" x="61" y="860.759">25%</text>
<polyline class="grid" points="70,803.519 475,803.519"/>
<text class="tick up" x="61" y="807.519">50%</text>
<polyline class="grid" points="70,750.278 475,750.278"/>
<text class="tick up" x="61" y="754.278">75%</text>
<polyline class="grid" points="70,697.037 475,697.037"/>
<text class="tick up" x="61" y="701.037">100%</text>
<text class="caption" x="272.5" y="950">True error rate of the batch</text>
<g class="legend">
<polyline class="curve accept" points="70,662 90,662"/>
<text class="key" x="97" y="666">Accept</text>
<polyline class="aside reject" points="153.2,662 173.2,662"/>
<text class="key" x="180.2" y="666">Reject</text>
<polyline class="aside inconclusive" points="236.4,662 256.4,662"/>
<text class="key" x="263.4" y="666">No verdict</text>
</g>
<polyline class="aside reject" points="70,910 73.375,909.999 76.75,909.995 80.125,909.981 83.5,909.952 86.875,909.902 90.25,909.822 93.625,909.704 97,909.537 100.375,909.309 103.75,909.01 107.125,908.626 110.5,908.142 113.875,907.546 117.25,906.822 120.625,905.957 124,904.936 127.375,903.747 127.857,903.563 130.75,902.378 134.125,900.817 137.5,899.056 140.875,897.087 144.25,894.904 147.625,892.505 151,889.889 154.375,887.055 157.75,884.009 161.125,880.754 164.5,877.299 167.875,873.654 171.25,869.828 174.625,865.835 178,861.69 181.375,857.407 184.75,853.003 188.125,848.494 191.5,843.899 194.875,839.233 198.25,834.516 201.625,829.765 205,824.995 208.375,820.225 211.75,815.471 215.125,810.746 218.5,806.066 221.875,801.443 225.25,796.891 228.625,792.42 232,788.04 235.375,783.76 238.75,779.588 242.125,775.532 245.5,771.596 248.875,767.785 252.25,764.103 255.625,760.553 259,757.137 262.375,753.855 265.75,750.708 269.125,747.696 272.5,744.817 275.875,742.069 279.25,739.452 282.625,736.961 286,734.595 289.375,732.35 292.75,730.222 296.125,728.208 299.5,726.303 301.429,725.263 302.875,724.505 306.25,722.807 309.625,721.207 313,719.701 316.375,718.283 319.75,716.949 323.125,715.697 326.5,714.521 329.875,713.417 333.25,712.382 336.625,711.412 340,710.503 343.375,709.652 346.75,708.856 350.125,708.11 353.5,707.413 356.875,706.761 360.25,706.151 363.625,705.581 367,705.049 370.375,704.551 373.75,704.085 377.125,703.65 380.5,703.244 383.875,702.863 387.25,702.508 390.625,702.176 394,701.865 397.375,701.575 400.75,701.303 404.125,701.049 407.5,700.811 410.875,700.588 414.25,700.38 417.625,700.185 421,700.002 424.375,699.83 427.75,699.669 431.125,699.518 434.5,699.377 437.875,699.244 441.25,699.119 444.625,699.002 448,698.892 451.375,698.788 454.75,698.691 458.125,698.599 461.5,698.513 464.875,698.432 468.25,698.355 471.625,698.283 475,698.216"/>
<polyline class="aside inconclusive" points="70,910 73.375,910 76.75,909.999 80.125,909.991 83.5,909.965 86.875,909.904 90.25,909.789 93.625,909.595 97,909.3 100.375,908.882 103.75,908.323 107.125,907.61 110.5,906.733 113.875,905.689 117.25,904.48 120.625,903.115 124,901.606 127.375,899.969 127.857,899.726 130.75,898.225 134.125,896.398 137.5,894.512 140.875,892.594 144.25,890.669 147.625,888.764 151,886.905 154.375,885.114 157.75,883.413 161.125,881.822 164.5,880.356 167.875,879.03 171.25,877.855 174.625,876.84 178,875.989 181.375,875.306 184.75,874.791 188.125,874.443 191.5,874.258 194.875,874.23 198.25,874.353 201.625,874.617 205,875.014 208.375,875.534 211.75,876.165 215.125,876.896 218.5,877.717 221.875,878.615 225.25,879.58 228.625,880.6 232,881.665 235.375,882.764 238.75,883.889 242.125,885.031 245.5,886.18 248.875,887.33 252.25,888.474 255.625,889.606 259,890.719 262.375,891.81 265.75,892.873 269.125,893.907 272.5,894.907 275.875,895.871 279.25,896.798 282.625,897.686 286,898.534 289.375,899.342 292.75,900.109 296.125,900.836 299.5,901.522 301.429,901.897 302.875,902.17 306.25,902.778 309.625,903.35 313,903.885 316.375,904.384 319.75,904.85 323.125,905.284 326.5,905.687 329.875,906.061 333.25,906.407 336.625,906.727 340,907.022 343.375,907.293 346.75,907.543 350.125,907.772 353.5,907.982 356.875,908.175 360.25,908.351 363.625,908.512 367,908.658 370.375,908.791 373.75,908.912 377.125,909.022 380.5,909.122 383.875,909.213 387.25,909.294 390.625,909.368 394,909.435 397.375,909.495 400.75,909.549 404.125,909.598 407.5,909.642 410.875,909.681 414.25,909.716 417.625,909.748 421,909.776 424.375,909.801 427.75,909.824 431.125,909.844 434.5,909.862 437.875,909.878 441.25,909.892 444.625,909.905 448,909.916 451.375,909.926 454.75,909.935 458.125,909.943 461.5,909.95 464.875,909.956 468.25,909.961 471.625,909.966 475,909.97"/>
<polyline class="curve accept" points="70,697.037 73.375,697.038 76.75,697.044 80.125,697.066 83.5,697.12 86.875,697.231 90.25,697.426 93.625,697.739 97,698.201 100.375,698.846 103.75,699.704 107.125,700.802 110.5,702.162 113.875,703.802 117.25,705.734 120.625,707.965 124,710.495 127.375,713.321 127.857,713.748 130.75,716.434 134.125,719.822 137.5,723.469 140.875,727.357 144.25,731.464 147.625,735.767 151,740.243 154.375,744.867 157.75,749.615 161.125,754.461 164.5,759.382 167.875,764.353 171.25,769.354 174.625,774.362 178,779.358 181.375,784.324 184.75,789.243 188.125,794.1 191.5,798.881 194.875,803.574 198.25,808.168 201.625,812.655 205,817.027 208.375,821.278 211.75,825.401 215.125,829.395 218.5,833.254 221.875,836.979 225.25,840.567 228.625,844.018 232,847.333 235.375,850.513 238.75,853.559 242.125,856.474 245.5,859.261 248.875,861.921 252.25,864.459 255.625,866.878 259,869.181 262.375,871.372 265.75,873.455 269.125,875.434 272.5,877.313 275.875,879.096 279.25,880.787 282.625,882.39 286,883.908 289.375,885.345 292.75,886.706 296.125,887.994 299.5,889.211 301.429,889.877 302.875,890.363 306.25,891.451 309.625,892.48 313,893.452 316.375,894.37 319.75,895.237 323.125,896.056 326.5,896.829 329.875,897.559 333.25,898.248 336.625,898.898 340,899.512 343.375,900.092 346.75,900.638 350.125,901.154 353.5,901.641 356.875,902.101 360.25,902.535 363.625,902.944 367,903.331 370.375,903.695 373.75,904.039 377.125,904.364 380.5,904.671 383.875,904.961 387.25,905.234 390.625,905.493 394,905.736 397.375,905.967 400.75,906.184 404.125,906.39 407.5,906.584 410.875,906.767 414.25,906.941 417.625,907.105 421,907.259 424.375,907.406 427.75,907.544 431.125,907.675 434.5,907.798 437.875,907.915 441.25,908.026 444.625,908.13 448,908.229 451.375,908.323 454.75,908.411 458.125,908.495 461.5,908.575 464.875,908.65 468.25,908.721 471.625,908.788 475,908.851"/>
<circle class="mark accept" cx="127.857" cy="713.748" r="5"/>
<text class="note accept" x="134.857" y="706.748">92.2% at 2%</text>
<circle class="mark accept" cx="301.429" cy="889.877" r="5"/>
<text class="note accept" x="308.429" y="882.877">9.4% at 8%</text>
</g>
<g id="workload">
<polygon class="zone work" points="555,858.889 558.375,857.48 561.75,855.994 565.125,854.427 568.5,852.776 571.875,851.04 575.25,849.218 578.625,847.311 582,845.323 585.375,843.259 588.75,841.124 592.125,838.93 595.5,836.684 598.875,834.401 602.25,832.092 605.625,829.772 609,827.455 612.375,825.157 612.857,824.831 615.75,822.893 619.125,820.677 622.5,818.523 625.875,816.447 629.25,814.459 632.625,812.573 636,810.798 639.375,809.144 642.75,807.619 646.125,806.229 649.5,804.979 652.875,803.874 656.25,802.916 659.625,802.106 663,801.445 666.375,800.93 669.75,800.561 673.125,800.335 676.5,800.246 679.875,800.292 683.25,800.466 686.625,800.764 690,801.178 693.375,801.703 696.75,802.331 700.125,803.057 703.5,803.872 706.875,804.77 710.25,805.743 713.625,806.786 717,807.89 720.375,809.05 723.75,810.259 727.125,811.511 730.5,812.8 733.875,814.12 737.25,815.466 740.625,816.832 744,818.215 747.375,819.61 750.75,821.012 754.125,822.418 757.5,823.824 760.875,825.227 764.25,826.624 767.625,828.013 771,829.391 774.375,830.755 777.75,832.105 781.125,833.438 784.5,834.753 786.429,835.496 787.875,836.049 791.25,837.324 794.625,838.577 798,839.808 801.375,841.017 804.75,842.202 808.125,843.363 811.5,844.501 814.875,845.614 818.25,846.704 821.625,847.769 825,848.81 828.375,849.827 831.75,850.82 835.125,851.79 838.5,852.737 841.875,853.661 845.25,854.562 848.625,855.442 852,856.3 855.375,857.136 858.75,857.952 862.125,858.748 865.5,859.523 868.875,860.28 872.25,861.017 875.625,861.737 879,862.438 882.375,863.122 885.75,863.789 889.125,864.439 892.5,865.073 895.875,865.692 899.25,866.295 902.625,866.884 906,867.459 909.375,868.019 912.75,868.566 916.125,869.1 919.5,869.622 922.875,870.131 926.25,870.628 929.625,871.113 933,871.588 936.375,872.051 939.75,872.504 943.125,872.946 946.5,873.378 949.875,873.801 953.25,874.215 956.625,874.619 960,875.014 960,910 555,910"/>
<text class="title" x="555" y="640">Expected workload, in files</text>
<polyline class="grid" points="555,910 555,680"/>
<text class="tick across" x="555" y="928">0%</text>
<polyline class="grid" points="612.857,910 612.857,680"/>
<text class="tick across" x="612.857" y="928">2%</text>
<polyline class="grid" points="670.714,910 670.714,680"/>
<text class="tick across" x="670.714" y="928">4%</text>
<polyline class="grid" points="728.571,910 728.571,680"/>
<text class="tick across" x="728.571" y="928">6%</text>
<polyline class="grid" points="786.429,910 786.429,680"/>
<text class="tick across" x="786.429" y="928">8%</text>
<polyline class="grid" points="844.286,910 844.286,680"/>
<text class="tick across" x="844.286" y="928">10%</text>
<polyline class="grid" points="902.143,910 902.143,680"/>
<text class="tick across" x="902.143" y="928">12%</text>
<polyline class="grid" points="960,910 960,680"/>
<text class="tick across" x="960" y="928">14%</text>
<polyline class="grid" points="555,910 960,910"/>
<text class="tick up" x="546" y="914">0</text>
<polyline class="grid" points="555,839.012 960,839.012"/>
<text class="tick up" x="546" y="843.012">50</text>
<polyline class="grid" points="555,768.025 960,768.025"/>
<text class="tick up" x="546" y="772.025">100</text>
<polyline class="grid" points="555,697.037 960,697.037"/>
<text class="tick up" x="546" y="701.037">150</text>
<text class="caption" x="757.5" y="950">True error rate of the batch</text>
<polyline class="ceiling" points="555,697.037 558.375,697.037 561.75,697.037 565.125,697.037 568.5,697.037 571.875,697.037 575.25,697.037 578.625,697.037 582,697.037 585.375,697.037 588.75,697.037 592.125,697.037 595.5,697.037 598.875,697.037 602.25,697.037 605.625,697.037 609,697.037 612.375,697.037 612.857,697.037 615.75,697.037 619.125,697.037 622.5,697.037 625.875,697.037 629.25,697.037 632.625,697.037 636,697.037 639.375,697.037 642.75,697.037 646.125,697.037 649.5,697.037 652.875,697.037 656.25,697.037 659.625,697.037 663,697.037 666.375,697.037 669.75,697.037 673.125,697.037 676.5,697.037 679.875,697.037 683.25,697.037 686.625,697.037 690,697.037 693.375,697.037 696.75,697.037 700.125,697.037 703.5,697.037 706.875,697.037 710.25,697.037 713.625,697.037 717,697.037 720.375,697.037 723.75,697.037 727.125,697.037 730.5,697.037 733.875,697.037 737.25,697.037 740.625,697.037 744,697.037 747.375,697.037 750.75,697.037 754.125,697.037 757.5,697.037 760.875,697.037 764.25,697.037 767.625,697.037 771,697.037 774.375,697.037 777.75,697.037 781.125,697.037 784.5,697.037 786.429,697.037 787.875,697.037 791.25,697.037 794.625,697.037 798,697.037 801.375,697.037 804.75,697.037 808.125,697.037 811.5,697.037 814.875,697.037 818.25,697.037 821.625,697.037 825,697.037 828.375,697.037 831.75,697.037 835.125,697.037 838.5,697.037 841.875,697.037 845.25,697.037 848.625,697.037 852,697.037 855.375,697.037 858.75,697.037 862.125,697.037 865.5,697.037 868.875,697.037 872.25,697.037 875.625,697.037 879,697.037 882.375,697.037 885.75,697.037 889.125,697.037 892.5,697.037 895.875,697.037 899.25,697.037 902.625,697.037 906,697.037 909.375,697.037 912.75,697.037 916.125,697.037 919.5,697.037 922.875,697.037 926.25,697.037 929.625,697.037 933,697.037 936.375,697.037 939.75,697.037 943.125,697.037 946.5,697.037 949.875,697.037 953.25,697.037 956.625,697.037 960,697.037"/>
<g class="legend">
<polyline class="curve work" points="555,662 575,662"/>
<text class="key" x="582" y="666">Average</text>
<polyline class="aside work" points="644.4,662 664.4,662"/>
<text class="key" x="671.4" y="666">9 in 10 end by</text>
<polyline class="ceiling" points="777.2,662 797.2,662"/>
<text class="key" x="804.2" y="666">Maximum</text>
</g>
<polyline class="aside work" points="555,858.889 558.375,858.889 561.75,858.889 565.125,826.235 568.5,826.235 571.875,826.235 575.25,826.235 578.625,826.235 582,826.235 585.375,793.58 588.75,793.58 592.125,793.58 595.5,793.58 598.875,793.58 602.25,760.926 605.625,760.926 609,760.926 612.375,760.926 612.857,760.926 615.75,760.926 619.125,728.272 622.5,728.272 625.875,728.272 629.25,728.272 632.625,699.877 636,697.037 639.375,697.037 642.75,697.037 646.125,697.037 649.5,697.037 652.875,697.037 656.25,697.037 659.625,697.037 663,697.037 666.375,697.037 669.75,697.037 673.125,697.037 676.5,697.037 679.875,697.037 683.25,697.037 686.625,697.037 690,697.037 693.375,697.037 696.75,697.037 700.125,697.037 703.5,697.037 706.875,697.037 710.25,697.037 713.625,697.037 717,697.037 720.375,697.037 723.75,697.037 727.125,697.037 730.5,697.037 733.875,697.037 737.25,697.037 740.625,701.296 744,708.395 747.375,716.914 750.75,719.753 754.125,722.593 757.5,726.852 760.875,728.272 764.25,728.272 767.625,732.531 771,738.21 774.375,748.148 777.75,750.988 781.125,752.407 784.5,755.247 786.429,756.667 787.875,758.086 791.25,759.506 794.625,760.926 798,762.346 801.375,766.605 804.75,769.444 808.125,773.704 811.5,780.802 814.875,782.222 818.25,785.062 821.625,786.481 825,787.901 828.375,789.321 831.75,790.741 835.125,792.16 838.5,793.58 841.875,795 845.25,796.42 848.625,799.259 852,800.679 855.375,803.519 858.75,806.358 862.125,813.457 865.5,813.457 868.875,814.877 872.25,816.296 875.625,817.716 879,817.716 882.375,819.136 885.75,820.556 889.125,821.975 892.5,821.975 895.875,823.395 899.25,824.815 902.625,824.815 906,826.235 909.375,826.235 912.75,827.654 916.125,829.074 919.5,830.494 922.875,831.914 926.25,831.914 929.625,833.333 933,834.753 936.375,836.173 939.75,837.593 943.125,839.012 946.5,841.852 949.875,844.691 953.25,844.691 956.625,846.111 960,846.111"/>
<polyline class="curve work" points="555,858.889 558.375,857.48 561.75,855.994 565.125,854.427 568.5,852.776 571.875,851.04 575.25,849.218 578.625,847.311 582,845.323 585.375,843.259 588.75,841.124 592.125,838.93 595.5,836.684 598.875,834.401 602.25,832.092 605.625,829.772 609,827.455 612.375,825.157 612.857,824.831 615.75,822.893 619.125,820.677 622.5,818.523 625.875,816.447 629.25,814.459 632.625,812.573 636,810.798 639.375,809.144 642.75,807.619 646.125,806.229 649.5,804.979 652.875,803.874 656.25,802.916 659.625,802.106 663,801.445 666.375,800.93 669.75,800.561 673.125,800.335 676.5,800.246 679.875,800.292 683.25,800.466 686.625,800.764 690,801.178 693.375,801.703 696.75,802.331 700.125,803.057 703.5,803.872 706.875,804.77 710.25,805.743 713.625,806.786 717,807.89 720.375,809.05 723.75,810.259 727.125,811.511 730.5,812.8 733.875,814.12 737.25,815.466 740.625,816.832 744,818.215 747.375,819.61 750.75,821.012 754.125,822.418 757.5,823.824 760.875,825.227 764.25,826.624 767.625,828.013 771,829.391 774.375,830.755 777.75,832.105 781.125,833.438 784.5,834.753 786.429,835.496 787.875,836.049 791.25,837.324 794.625,838.577 798,839.808 801.375,841.017 804.75,842.202 808.125,843.363 811.5,844.501 814.875,845.614 818.25,846.704 821.625,847.769 825,848.81 828.375,849.827 831.75,850.82 835.125,851.79 838.5,852.737 841.875,853.661 845.25,854.562 848.625,855.442 852,856.3 855.375,857.136 858.75,857.952 862.125,858.748 865.5,859.523 868.875,860.28 872.25,861.017 875.625,861.737 879,862.438 882.375,863.122 885.75,863.789 889.125,864.439 892.5,865.073 895.875,865.692 899.25,866.295 902.625,866.884 906,867.459 909.375,868.019 912.75,868.566 916.125,869.1 919.5,869.622 922.875,870.131 926.25,870.628 929.625,871.113 933,871.588 936.375,872.051 939.75,872.504 943.125,872.946 946.5,873.378 949.875,873.801 953.25,874.215 956.625,874.619 960,875.014"/>
<circle class="mark work" cx="612.857" cy="824.831" r="5"/>
<text class="note work" x="619.857" y="841.831">60.0 at 2%</text>
<circle class="mark work" cx="786.429" cy="835.496" r="5"/>
<text class="note work" x="793.429" y="828.496">52.5 at 8%</text>
</g>
</svg>
