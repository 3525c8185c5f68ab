<svg xmlns="http://www.w3.org/2000/svg" viewBox="-500 -500 1000 1000">
<title>A frozen bubble: 4 crystals, 64% frost, 21 s</title>
<linearGradient id="metal" x2="1" y2="1">
<stop stop-color="#eed4bf"/><stop offset="0.45" stop-color="#cd8548"/><stop offset="1" stop-color="#674324"/>
</linearGradient>
<radialGradient id="dome" cx="0.36" cy="0.3" r="0.75">
<stop stop-color="#fff" stop-opacity="0.3"/><stop offset="0.5" stop-color="#fff" stop-opacity="0"/>
<stop offset="0.7" stop-opacity="0"/><stop offset="1" stop-opacity="0.35"/>
</radialGradient>
<circle r="490" fill="url(#metal)" stroke="#674324" stroke-width="5"/>
<circle r="476" fill="none" stroke="#eed4bf" stroke-width="7" stroke-linecap="round" stroke-dasharray="0.01 14.944"/>
<circle r="408" fill="#131a3a"/>
<g id="ice" stroke-width="1.2">
<polygon points="-317.6,213.1 -319.6,201.1 -329.6,194.1 -337.2,199.1 -335.1,210.9 -325.4,217.9" fill="#00b4d5" stroke="#00b4d5"/>
<polygon points="-305.4,231.9 -307.5,220.1 -317.6,213.1 -325.4,217.9 -323.2,229.5 -313.3,236.5" fill="#00b1d3" stroke="#00b1d3"/>
<polygon points="-292.8,250.4 -295.0,238.8 -305.4,231.9 -313.3,236.5 -311.0,247.8 -300.9,254.8" fill="#00aed1" stroke="#00aed1"/>
<polygon points="-280.1,268.5 -282.4,257.3 -292.8,250.4 -300.9,254.8 -298.5,265.9 -288.2,272.7" fill="#00aace" stroke="#00aace"/>
<polygon points="-267.2,286.3 -269.5,275.3 -280.1,268.5 -288.2,272.7 -285.8,283.5 -275.4,290.3" fill="#00a9cd" stroke="#00a9cd"/>
<polygon points="-254.1,303.6 -256.5,293.0 -267.2,286.3 -275.4,290.3 -272.9,300.8 -262.4,307.4" fill="#00a4ca" stroke="#00a4ca"/>
<polygon points="-260.9,270.9 -263.1,259.5 -273.9,252.7 -282.4,257.3 -280.1,268.5 -269.5,275.3" fill="#00abcf" stroke="#00abcf"/>
<polygon points="-247.8,288.8 -250.0,277.7 -260.9,270.9 -269.5,275.3 -267.2,286.3 -256.5,293.0" fill="#00a6cb" stroke="#00a6cb"/>
<polygon points="-234.6,306.2 -236.8,295.4 -247.8,288.8 -256.5,293.0 -254.1,303.6 -243.3,310.2" fill="#00a1c8" stroke="#00a1c8"/>
<polygon points="-221.3,323.1 -223.5,312.7 -234.6,306.2 -243.3,310.2 -240.9,320.5 -230.0,326.9" fill="#009ec6" stroke="#009ec6"/>
<polygon points="-207.9,339.4 -210.2,329.4 -221.3,323.1 -230.0,326.9 -227.7,336.8 -216.7,343.0" fill="#009dc5" stroke="#009dc5"/>
<polygon points="-267.1,236.0 -269.0,223.9 -279.9,216.9 -288.7,222.1 -286.6,234.0 -276.0,241.0" fill="#00accf" stroke="#00accf"/>
<polygon points="-254.1,254.7 -256.1,242.9 -267.1,236.0 -276.0,241.0 -273.9,252.7 -263.1,259.5" fill="#00a6cb" stroke="#00a6cb"/>
<polygon points="-201.0,325.4 -203.1,314.8 -214.4,308.4 -223.5,312.7 -221.3,323.1 -210.2,329.4" fill="#009cc4" stroke="#009cc4"/>
<polygon points="-187.6,341.7 -189.7,331.6 -201.0,325.4 -210.2,329.4 -207.9,339.4 -196.8,345.5" fill="#009ac3" stroke="#009ac3"/>
<polygon points="-174.2,357.4 -176.2,347.7 -187.6,341.7 -196.8,345.5 -194.6,355.2 -183.4,361.1" fill="#0099c2" stroke="#0099c2"/>
<polygon points="-285.2,179.4 -286.8,166.6 -297.5,159.6 -306.4,165.4 -304.7,178.1 -294.2,185.1" fill="#00b2d3" stroke="#00b2d3"/>
<polygon points="-259.8,218.5 -261.6,206.1 -272.6,199.1 -281.7,204.6 -279.9,216.9 -269.0,223.9" fill="#00b5d6" stroke="#00b5d6"/>
<polygon points="-246.8,237.7 -248.6,225.4 -259.8,218.5 -269.0,223.9 -267.1,236.0 -256.1,242.9" fill="#00a1c8" stroke="#00a1c8"/>
<polygon points="-233.7,256.5 -235.5,244.5 -246.8,237.7 -256.1,242.9 -254.1,254.7 -243.0,261.5" fill="#00a2c9" stroke="#00a2c9"/>
<polygon points="-220.4,274.9 -222.3,263.2 -233.7,256.5 -243.0,261.5 -241.0,273.1 -229.8,279.7" fill="#00a4ca" stroke="#00a4ca"/>
<polygon points="-207.0,292.9 -208.9,281.6 -220.4,274.9 -229.8,279.7 -227.8,291.0 -216.5,297.5" fill="#00a5cb" stroke="#00a5cb"/>
<polygon points="-180.1,327.3 -182.0,316.7 -193.6,310.4 -203.1,314.8 -201.0,325.4 -189.7,331.6" fill="#00b6d7" stroke="#00b6d7"/>
<polygon points="-166.7,343.7 -168.6,333.4 -180.1,327.3 -189.7,331.6 -187.6,341.7 -176.2,347.7" fill="#0098c1" stroke="#0098c1"/>
<polygon points="-153.3,359.4 -155.2,349.6 -166.7,343.7 -176.2,347.7 -174.2,357.4 -162.9,363.2" fill="#0097c1" stroke="#0097c1"/>
<polygon points="-140.1,374.4 -141.8,365.0 -153.3,359.4 -162.9,363.2 -160.9,372.5 -149.6,378.0" fill="#0095bf" stroke="#0095bf"/>
<polygon points="-264.8,180.6 -266.4,167.6 -277.4,160.6 -286.8,166.6 -285.2,179.4 -274.3,186.4" fill="#00abcf" stroke="#00abcf"/>
<polygon points="-239.0,219.9 -240.7,207.3 -252.0,200.4 -261.6,206.1 -259.8,218.5 -248.6,225.4" fill="#00a0c7" stroke="#00a0c7"/>
<polygon points="-212.5,258.1 -214.3,246.0 -225.8,239.2 -235.5,244.5 -233.7,256.5 -222.3,263.2" fill="#00a4ca" stroke="#00a4ca"/>
<polygon points="-172.2,312.1 -173.9,300.9 -185.7,294.6 -195.5,299.4 -193.6,310.4 -182.0,316.7" fill="#009fc6" stroke="#009fc6"/>
<polygon points="-132.0,361.0 -133.6,351.1 -145.3,345.3 -155.2,349.6 -153.3,359.4 -141.8,365.0" fill="#0097c1" stroke="#0097c1"/>
<polygon points="-118.8,375.9 -120.4,366.5 -132.0,361.0 -141.8,365.0 -140.1,374.4 -128.6,379.8" fill="#0089b7" stroke="#0089b7"/>
<polygon points="-243.8,181.6 -245.2,168.4 -256.6,161.4 -266.4,167.6 -264.8,180.6 -253.6,187.6" fill="#00a0c7" stroke="#00a0c7"/>
<polygon points="-230.7,201.5 -232.2,188.5 -243.8,181.6 -253.6,187.6 -252.0,200.4 -240.7,207.3" fill="#009fc7" stroke="#009fc7"/>
<polygon points="-190.8,259.4 -192.4,247.2 -204.2,240.4 -214.3,246.0 -212.5,258.1 -200.9,264.7" fill="#0094be" stroke="#0094be"/>
<polygon points="-150.3,313.4 -151.9,302.2 -163.8,295.9 -173.9,300.9 -172.2,312.1 -160.5,318.3" fill="#0091bc" stroke="#0091bc"/>
<polygon points="-136.8,330.3 -138.4,319.5 -150.3,313.4 -160.5,318.3 -158.7,329.0 -147.0,335.0" fill="#00b5d5" stroke="#00b5d5"/>
<polygon points="-110.2,362.2 -111.7,352.2 -123.5,346.6 -133.6,351.1 -132.0,361.0 -120.4,366.5" fill="#0088b6" stroke="#0088b6"/>
<polygon points="-97.2,377.1 -98.6,367.6 -110.2,362.2 -120.4,366.5 -118.8,375.9 -107.3,381.1" fill="#008cb9" stroke="#008cb9"/>
<polygon points="-84.3,391.2 -85.6,382.1 -97.2,377.1 -107.3,381.1 -105.8,390.1 -94.3,395.0" fill="#0091bd" stroke="#0091bd"/>
<polygon points="-260.5,121.2 -261.6,107.6 -272.8,100.6 -282.7,107.3 -281.5,120.8 -270.5,127.8" fill="#0094be" stroke="#0094be"/>
<polygon points="-222.0,182.4 -223.4,169.1 -235.0,162.1 -245.2,168.4 -243.8,181.6 -232.2,188.5" fill="#009dc5" stroke="#009dc5"/>
<polygon points="-208.8,202.4 -210.2,189.3 -222.0,182.4 -232.2,188.5 -230.7,201.5 -219.1,208.4" fill="#0088b6" stroke="#0088b6"/>
<polygon points="-195.4,222.1 -196.9,209.2 -208.8,202.4 -219.1,208.4 -217.5,221.1 -205.8,227.9" fill="#00accf" stroke="#00accf"/>
<polygon points="-168.5,260.4 -169.9,248.1 -182.0,241.4 -192.4,247.2 -190.8,259.4 -178.9,266.0" fill="#008dba" stroke="#008dba"/>
<polygon points="-154.9,279.0 -156.4,267.0 -168.5,260.4 -178.9,266.0 -177.3,277.9 -165.4,284.3" fill="#00a4ca" stroke="#00a4ca"/>
<polygon points="-127.9,314.5 -129.4,303.2 -141.4,297.0 -151.9,302.2 -150.3,313.4 -138.4,319.5" fill="#008dba" stroke="#008dba"/>
<polygon points="-114.5,331.3 -115.9,320.5 -127.9,314.5 -138.4,319.5 -136.8,330.3 -125.0,336.2" fill="#0098c1" stroke="#0098c1"/>
<polygon points="-101.3,347.6 -102.6,337.1 -114.5,331.3 -125.0,336.2 -123.5,346.6 -111.7,352.2" fill="#007eae" stroke="#007eae"/>
<polygon points="-88.2,363.1 -89.4,353.1 -101.3,347.6 -111.7,352.2 -110.2,362.2 -98.6,367.6" fill="#00a2c8" stroke="#00a2c8"/>
<polygon points="-75.2,377.9 -76.4,368.3 -88.2,363.1 -98.6,367.6 -97.2,377.1 -85.6,382.1" fill="#0090bc" stroke="#0090bc"/>
<polygon points="-62.5,391.8 -63.6,382.8 -75.2,377.9 -85.6,382.1 -84.3,391.2 -72.8,395.9" fill="#0094bf" stroke="#0094bf"/>
<polygon points="-287.3,38.7 -288.0,24.8 -298.6,18.3 -308.4,25.5 -307.7,39.2 -297.2,45.8" fill="#00b6d6" stroke="#00b6d6"/>
<polygon points="-251.3,100.8 -252.3,86.9 -263.6,80.0 -273.8,86.9 -272.8,100.6 -261.6,107.6" fill="#008ab8" stroke="#008ab8"/>
<polygon points="-238.7,121.5 -239.8,107.7 -251.3,100.8 -261.6,107.6 -260.5,121.2 -249.1,128.2" fill="#00a3c9" stroke="#00a3c9"/>
<polygon points="-212.8,162.6 -214.1,149.1 -225.9,142.1 -236.3,148.7 -235.0,162.1 -223.4,169.1" fill="#0098c1" stroke="#0098c1"/>
<polygon points="-199.6,183.0 -200.9,169.6 -212.8,162.6 -223.4,169.1 -222.0,182.4 -210.2,189.3" fill="#00a8cd" stroke="#00a8cd"/>
<polygon points="-186.2,203.0 -187.6,189.9 -199.6,183.0 -210.2,189.3 -208.8,202.4 -196.9,209.2" fill="#0085b3" stroke="#0085b3"/>
<polygon points="-145.7,261.2 -147.0,248.8 -159.2,242.2 -169.9,248.1 -168.5,260.4 -156.4,267.0" fill="#008cb9" stroke="#008cb9"/>
<polygon points="-118.6,297.8 -119.9,286.0 -132.1,279.8 -142.9,285.3 -141.4,297.0 -129.4,303.2" fill="#00b5d6" stroke="#00b5d6"/>
<polygon points="-105.2,315.2 -106.5,303.9 -118.6,297.8 -129.4,303.2 -127.9,314.5 -115.9,320.5" fill="#007cad" stroke="#007cad"/>
<polygon points="-91.9,332.0 -93.1,321.1 -105.2,315.2 -115.9,320.5 -114.5,331.3 -102.6,337.1" fill="#007dad" stroke="#007dad"/>
<polygon points="-78.7,348.2 -79.9,337.7 -91.9,332.0 -102.6,337.1 -101.3,347.6 -89.4,353.1" fill="#00b1d3" stroke="#00b1d3"/>
<polygon points="-65.8,363.6 -66.9,353.5 -78.7,348.2 -89.4,353.1 -88.2,363.1 -76.4,368.3" fill="#00aace" stroke="#00aace"/>
<polygon points="-40.5,392.1 -41.4,383.0 -53.0,378.3 -63.6,382.8 -62.5,391.8 -51.1,396.5" fill="#0098c1" stroke="#0098c1"/>
<polygon points="-310.2,-43.0 -310.3,-56.6 -320.1,-62.6 -329.8,-55.0 -329.7,-41.6 -320.0,-35.5" fill="#00b8d7" stroke="#00b8d7"/>
<polygon points="-277.8,17.5 -278.3,3.6 -289.0,-2.9 -299.1,4.5 -298.6,18.3 -288.0,24.8" fill="#00b0d2" stroke="#00b0d2"/>
<polygon points="-254.1,59.0 -254.9,45.0 -266.1,38.2 -276.4,45.4 -275.6,59.3 -264.6,66.1" fill="#00aed1" stroke="#00aed1"/>
<polygon points="-241.8,79.9 -242.7,65.8 -254.1,59.0 -264.6,66.1 -263.6,80.0 -252.3,86.9" fill="#0086b5" stroke="#0086b5"/>
<polygon points="-216.3,121.6 -217.4,107.7 -229.2,100.8 -239.8,107.7 -238.7,121.5 -227.1,128.4" fill="#00a0c7" stroke="#00a0c7"/>
<polygon points="-203.3,142.4 -204.4,128.6 -216.3,121.6 -227.1,128.4 -225.9,142.1 -214.1,149.1" fill="#0098c1" stroke="#0098c1"/>
<polygon points="-163.2,203.5 -164.4,190.3 -176.7,183.4 -187.6,189.9 -186.2,203.0 -174.1,209.9" fill="#007faf" stroke="#007faf"/>
<polygon points="-149.6,223.4 -150.8,210.3 -163.2,203.5 -174.1,209.9 -172.8,222.8 -160.6,229.5" fill="#00b2d3" stroke="#00b2d3"/>
<polygon points="-122.5,261.8 -123.7,249.3 -136.0,242.8 -147.0,248.8 -145.7,261.2 -133.5,267.7" fill="#007dad" stroke="#007dad"/>
<polygon points="-108.9,280.3 -110.1,268.2 -122.5,261.8 -133.5,267.7 -132.1,279.8 -119.9,286.0" fill="#00a5cb" stroke="#00a5cb"/>
<polygon points="-95.5,298.3 -96.6,286.5 -108.9,280.3 -119.9,286.0 -118.6,297.8 -106.5,303.9" fill="#0096c0" stroke="#0096c0"/>
<polygon points="-82.1,315.7 -83.3,304.3 -95.5,298.3 -106.5,303.9 -105.2,315.2 -93.1,321.1" fill="#0077a9" stroke="#0077a9"/>
<polygon points="-69.0,332.4 -70.0,321.4 -82.1,315.7 -93.1,321.1 -91.9,332.0 -79.9,337.7" fill="#007aab" stroke="#007aab"/>
<polygon points="-56.0,348.5 -56.9,337.9 -69.0,332.4 -79.9,337.7 -78.7,348.2 -66.9,353.5" fill="#0092bd" stroke="#0092bd"/>
<polygon points="-43.2,363.8 -44.1,353.7 -56.0,348.5 -66.9,353.5 -65.8,363.6 -54.0,368.7" fill="#0099c2" stroke="#0099c2"/>
<polygon points="-18.4,392.1 -19.1,382.9 -30.7,378.3 -41.4,383.0 -40.5,392.1 -29.1,396.6" fill="#009dc5" stroke="#009dc5"/>
<polygon points="-289.9,-44.4 -290.0,-58.2 -300.3,-64.2 -310.3,-56.6 -310.2,-43.0 -300.1,-36.9" fill="#00b4d5" stroke="#00b4d5"/>
<polygon points="-267.8,-3.9 -268.2,-17.9 -279.1,-24.3 -289.4,-16.8 -289.0,-2.9 -278.3,3.6" fill="#00afd1" stroke="#00afd1"/>
<polygon points="-231.9,58.6 -232.6,44.4 -244.2,37.6 -254.9,45.0 -254.1,59.0 -242.7,65.8" fill="#0080b0" stroke="#0080b0"/>
<polygon points="-193.3,121.6 -194.3,107.6 -206.4,100.7 -217.4,107.7 -216.3,121.6 -204.4,128.6" fill="#0079aa" stroke="#0079aa"/>
<polygon points="-166.7,163.2 -167.8,149.4 -180.1,142.5 -191.2,149.3 -190.0,163.0 -177.8,169.9" fill="#00abcf" stroke="#00abcf"/>
<polygon points="-139.6,203.8 -140.8,190.5 -153.2,183.7 -164.4,190.3 -163.2,203.5 -150.8,210.3" fill="#007faf" stroke="#007faf"/>
<polygon points="-98.9,262.1 -100.0,249.6 -112.4,243.1 -123.7,249.3 -122.5,261.8 -110.1,268.2" fill="#0077a9" stroke="#0077a9"/>
<polygon points="-85.4,280.6 -86.5,268.4 -98.9,262.1 -110.1,268.2 -108.9,280.3 -96.6,286.5" fill="#0094be" stroke="#0094be"/>
<polygon points="-72.0,298.5 -73.0,286.7 -85.4,280.6 -96.6,286.5 -95.5,298.3 -83.3,304.3" fill="#0076a8" stroke="#0076a8"/>
<polygon points="-58.8,315.8 -59.8,304.4 -72.0,298.5 -83.3,304.3 -82.1,315.7 -70.0,321.4" fill="#00b1d3" stroke="#00b1d3"/>
<polygon points="3.8,391.6 3.3,382.4 -8.2,378.0 -19.1,382.9 -18.4,392.1 -7.1,396.3" fill="#00a2c8" stroke="#00a2c8"/>
<polygon points="-268.8,-45.8 -269.0,-59.8 -279.6,-65.9 -290.0,-58.2 -289.9,-44.4 -279.4,-38.2" fill="#00a7cc" stroke="#00a7cc"/>
<polygon points="-257.6,-25.5 -257.9,-39.5 -268.8,-45.8 -279.4,-38.2 -279.1,-24.3 -268.2,-17.9" fill="#00add0" stroke="#00add0"/>
<polygon points="-221.6,37.0 -222.3,22.8 -233.9,16.0 -244.8,23.5 -244.2,37.6 -232.6,44.4" fill="#0079aa" stroke="#0079aa"/>
<polygon points="-183.1,100.5 -184.0,86.3 -196.1,79.3 -207.3,86.6 -206.4,100.7 -194.3,107.6" fill="#00669c" stroke="#00669c"/>
<polygon points="-169.8,121.5 -170.7,107.4 -183.1,100.5 -194.3,107.6 -193.3,121.6 -181.1,128.6" fill="#007bac" stroke="#007bac"/>
<polygon points="-156.4,142.5 -157.4,128.5 -169.8,121.5 -181.1,128.6 -180.1,142.5 -167.8,149.4" fill="#007bac" stroke="#007bac"/>
<polygon points="-142.9,163.2 -143.9,149.4 -156.4,142.5 -167.8,149.4 -166.7,163.2 -154.3,170.1" fill="#00a9cd" stroke="#00a9cd"/>
<polygon points="-115.7,204.0 -116.7,190.5 -129.3,183.8 -140.8,190.5 -139.6,203.8 -127.2,210.6" fill="#007bac" stroke="#007bac"/>
<polygon points="-88.5,243.2 -89.5,230.3 -102.1,223.8 -113.5,230.3 -112.4,243.1 -100.0,249.6" fill="#00aace" stroke="#00aace"/>
<polygon points="-75.0,262.2 -76.0,249.6 -88.5,243.2 -100.0,249.6 -98.9,262.1 -86.5,268.4" fill="#0072a5" stroke="#0072a5"/>
<polygon points="-61.6,280.6 -62.5,268.3 -75.0,262.2 -86.5,268.4 -85.4,280.6 -73.0,286.7" fill="#0074a6" stroke="#0074a6"/>
<polygon points="-48.4,298.5 -49.2,286.6 -61.6,280.6 -73.0,286.7 -72.0,298.5 -59.8,304.4" fill="#00a7cc" stroke="#00a7cc"/>
<polygon points="26.0,390.8 25.7,381.6 14.3,377.4 3.3,382.4 3.8,391.6 15.0,395.7" fill="#009bc4" stroke="#009bc4"/>
<polygon points="-269.0,-87.4 -268.9,-101.1 -279.4,-106.9 -289.8,-99.1 -290.0,-85.5 -279.6,-79.6" fill="#00b7d7" stroke="#00b7d7"/>
<polygon points="-258.2,-67.5 -258.3,-81.4 -269.0,-87.4 -279.6,-79.6 -279.6,-65.9 -269.0,-59.8" fill="#00b6d7" stroke="#00b6d7"/>
<polygon points="-247.0,-47.2 -247.2,-61.3 -258.2,-67.5 -269.0,-59.8 -268.8,-45.8 -257.9,-39.5" fill="#00a7cc" stroke="#00a7cc"/>
<polygon points="-211.0,15.2 -211.6,0.9 -223.3,-5.8 -234.5,1.8 -233.9,16.0 -222.3,22.8" fill="#007bac" stroke="#007bac"/>
<polygon points="-198.4,36.4 -199.1,22.0 -211.0,15.2 -222.3,22.8 -221.6,37.0 -209.7,43.9" fill="#0099c2" stroke="#0099c2"/>
<polygon points="-185.6,57.6 -186.3,43.2 -198.4,36.4 -209.7,43.9 -209.0,58.2 -197.0,65.1" fill="#00accf" stroke="#00accf"/>
<polygon points="-172.5,78.9 -173.3,64.6 -185.6,57.6 -197.0,65.1 -196.1,79.3 -184.0,86.3" fill="#00669c" stroke="#00669c"/>
<polygon points="-159.2,100.2 -160.1,85.9 -172.5,78.9 -184.0,86.3 -183.1,100.5 -170.7,107.4" fill="#00b0d2" stroke="#00b0d2"/>
<polygon points="-145.8,121.3 -146.7,107.1 -159.2,100.2 -170.7,107.4 -169.8,121.5 -157.4,128.5" fill="#0098c1" stroke="#0098c1"/>
<polygon points="-132.3,142.3 -133.2,128.3 -145.8,121.3 -157.4,128.5 -156.4,142.5 -143.9,149.4" fill="#00689d" stroke="#00689d"/>
<polygon points="-91.4,203.9 -92.3,190.4 -105.0,183.7 -116.7,190.5 -115.7,204.0 -103.1,210.6" fill="#0073a6" stroke="#0073a6"/>
<polygon points="-77.8,223.7 -78.7,210.4 -91.4,203.9 -103.1,210.6 -102.1,223.8 -89.5,230.3" fill="#0092bd" stroke="#0092bd"/>
<polygon points="-50.9,262.0 -51.7,249.3 -64.3,243.1 -76.0,249.6 -75.0,262.2 -62.5,268.3" fill="#0072a5" stroke="#0072a5"/>
<polygon points="-37.6,280.3 -38.4,268.0 -50.9,262.0 -62.5,268.3 -61.6,280.6 -49.2,286.6" fill="#0077a9" stroke="#0077a9"/>
<polygon points="-24.6,298.1 -25.3,286.2 -37.6,280.3 -49.2,286.6 -48.4,298.5 -36.1,304.2" fill="#0083b2" stroke="#0083b2"/>
<polygon points="-11.7,315.2 -12.3,303.7 -24.6,298.1 -36.1,304.2 -35.3,315.7 -23.2,321.1" fill="#008bb8" stroke="#008bb8"/>
<polygon points="0.9,331.7 0.4,320.5 -11.7,315.2 -23.2,321.1 -22.5,332.2 -10.5,337.4" fill="#00a1c8" stroke="#00a1c8"/>
<polygon points="13.2,347.3 12.8,336.7 0.9,331.7 -10.5,337.4 -9.9,348.1 1.9,352.9" fill="#00a7cc" stroke="#00a7cc"/>
<polygon points="25.2,362.2 24.9,352.1 13.2,347.3 1.9,352.9 2.4,363.1 14.0,367.7" fill="#00a9cd" stroke="#00a9cd"/>
<polygon points="48.1,389.5 48.1,380.4 36.9,376.3 25.7,381.6 26.0,390.8 37.1,394.6" fill="#009fc6" stroke="#009fc6"/>
<polygon points="-224.5,-48.6 -224.7,-62.8 -236.1,-69.1 -247.2,-61.3 -247.0,-47.2 -235.7,-40.8" fill="#00a3c9" stroke="#00a3c9"/>
<polygon points="-200.2,-6.8 -200.6,-21.2 -212.5,-27.8 -223.8,-20.1 -223.3,-5.8 -211.6,0.9" fill="#007eae" stroke="#007eae"/>
<polygon points="-187.5,14.4 -188.1,-0.1 -200.2,-6.8 -211.6,0.9 -211.0,15.2 -199.1,22.0" fill="#00a9ce" stroke="#00a9ce"/>
<polygon points="-174.7,35.7 -175.3,21.2 -187.5,14.4 -199.1,22.0 -198.4,36.4 -186.3,43.2" fill="#00a7cc" stroke="#00a7cc"/>
<polygon points="-161.6,57.1 -162.3,42.6 -174.7,35.7 -186.3,43.2 -185.6,57.6 -173.3,64.6" fill="#00669c" stroke="#00669c"/>
<polygon points="-148.3,78.4 -149.1,64.0 -161.6,57.1 -173.3,64.6 -172.5,78.9 -160.1,85.9" fill="#006a9f" stroke="#006a9f"/>
<polygon points="-107.8,142.0 -108.6,127.9 -121.4,121.0 -133.2,128.3 -132.3,142.3 -119.6,149.2" fill="#00669c" stroke="#00669c"/>
<polygon points="-94.1,162.9 -95.0,148.9 -107.8,142.0 -119.6,149.2 -118.7,163.1 -106.0,169.9" fill="#007eae" stroke="#007eae"/>
<polygon points="-80.5,183.4 -81.3,169.6 -94.1,162.9 -106.0,169.9 -105.0,183.7 -92.3,190.4" fill="#008ab7" stroke="#008ab7"/>
<polygon points="-66.9,203.6 -67.7,190.0 -80.5,183.4 -92.3,190.4 -91.4,203.9 -78.7,210.4" fill="#006fa3" stroke="#006fa3"/>
<polygon points="-39.9,242.7 -40.7,229.7 -53.3,223.4 -65.2,230.1 -64.3,243.1 -51.7,249.3" fill="#0070a4" stroke="#0070a4"/>
<polygon points="-26.6,261.5 -27.3,248.9 -39.9,242.7 -51.7,249.3 -50.9,262.0 -38.4,268.0" fill="#008cb8" stroke="#008cb8"/>
<polygon points="-13.5,279.8 -14.2,267.5 -26.6,261.5 -38.4,268.0 -37.6,280.3 -25.3,286.2" fill="#00afd2" stroke="#00afd2"/>
<polygon points="-0.7,297.5 -1.2,285.5 -13.5,279.8 -25.3,286.2 -24.6,298.1 -12.3,303.7" fill="#00a2c8" stroke="#00a2c8"/>
<polygon points="70.2,387.9 70.4,378.8 59.3,374.9 48.1,380.4 48.1,389.5 59.1,393.2" fill="#009ac3" stroke="#009ac3"/>
<polygon points="-224.9,-90.9 -224.9,-104.8 -236.2,-110.8 -247.3,-103.0 -247.3,-89.2 -236.2,-83.1" fill="#00add0" stroke="#00add0"/>
<polygon points="-213.3,-70.6 -213.5,-84.7 -224.9,-90.9 -236.2,-83.1 -236.1,-69.1 -224.7,-62.8" fill="#00add0" stroke="#00add0"/>
<polygon points="-201.3,-49.9 -201.6,-64.2 -213.3,-70.6 -224.7,-62.8 -224.5,-48.6 -212.8,-42.1" fill="#0094be" stroke="#0094be"/>
<polygon points="-189.0,-29.0 -189.4,-43.4 -201.3,-49.9 -212.8,-42.1 -212.5,-27.8 -200.6,-21.2" fill="#0080b0" stroke="#0080b0"/>
<polygon points="-176.4,-7.8 -176.9,-22.3 -189.0,-29.0 -200.6,-21.2 -200.2,-6.8 -188.1,-0.1" fill="#00a2c9" stroke="#00a2c9"/>
<polygon points="-163.6,13.5 -164.1,-1.0 -176.4,-7.8 -188.1,-0.1 -187.5,14.4 -175.3,21.2" fill="#0075a8" stroke="#0075a8"/>
<polygon points="-150.5,34.9 -151.1,20.4 -163.6,13.5 -175.3,21.2 -174.7,35.7 -162.3,42.6" fill="#00669c" stroke="#00669c"/>
<polygon points="-137.2,56.4 -137.9,41.8 -150.5,34.9 -162.3,42.6 -161.6,57.1 -149.1,64.0" fill="#009cc4" stroke="#009cc4"/>
<polygon points="-96.6,120.5 -97.4,106.2 -110.2,99.3 -122.2,106.7 -121.4,121.0 -108.6,127.9" fill="#0090bb" stroke="#0090bb"/>
<polygon points="-83.0,141.6 -83.7,127.4 -96.6,120.5 -108.6,127.9 -107.8,142.0 -95.0,148.9" fill="#00669c" stroke="#00669c"/>
<polygon points="-69.3,162.4 -70.1,148.4 -83.0,141.6 -95.0,148.9 -94.1,162.9 -81.3,169.6" fill="#00aed1" stroke="#00aed1"/>
<polygon points="-55.7,182.9 -56.4,169.1 -69.3,162.4 -81.3,169.6 -80.5,183.4 -67.7,190.0" fill="#009fc6" stroke="#009fc6"/>
<polygon points="-42.1,203.1 -42.9,189.5 -55.7,182.9 -67.7,190.0 -66.9,203.6 -54.1,210.1" fill="#006fa3" stroke="#006fa3"/>
<polygon points="-28.7,222.8 -29.4,209.5 -42.1,203.1 -54.1,210.1 -53.3,223.4 -40.7,229.7" fill="#006fa3" stroke="#006fa3"/>
<polygon points="23.3,296.6 22.9,284.6 10.6,279.0 -1.2,285.5 -0.7,297.5 11.5,302.9" fill="#00b0d2" stroke="#00b0d2"/>
<polygon points="81.6,373.2 81.9,363.5 70.7,359.5 59.4,365.3 59.3,374.9 70.4,378.8" fill="#00b6d6" stroke="#00b6d6"/>
<polygon points="92.1,386.0 92.5,376.8 81.6,373.2 70.4,378.8 70.2,387.9 81.0,391.4" fill="#009cc4" stroke="#009cc4"/>
<polygon points="-235.6,-151.6 -235.2,-165.0 -245.9,-170.3 -256.8,-162.5 -257.3,-149.3 -246.7,-143.8" fill="#00a5cb" stroke="#00a5cb"/>
<polygon points="-224.8,-132.4 -224.6,-146.0 -235.6,-151.6 -246.7,-143.8 -246.9,-130.3 -236.0,-124.6" fill="#00a2c8" stroke="#00a2c8"/>
<polygon points="-213.6,-112.7 -213.5,-126.5 -224.8,-132.4 -236.0,-124.6 -236.2,-110.8 -224.9,-104.8" fill="#009dc5" stroke="#009dc5"/>
<polygon points="-201.9,-92.6 -202.0,-106.6 -213.6,-112.7 -224.9,-104.8 -224.9,-90.9 -213.5,-84.7" fill="#0094bf" stroke="#0094bf"/>
<polygon points="-190.0,-72.0 -190.2,-86.3 -201.9,-92.6 -213.5,-84.7 -213.3,-70.6 -201.6,-64.2" fill="#0094be" stroke="#0094be"/>
<polygon points="-177.7,-51.2 -178.0,-65.6 -190.0,-72.0 -201.6,-64.2 -201.3,-49.9 -189.4,-43.4" fill="#0081b0" stroke="#0081b0"/>
<polygon points="-165.1,-30.1 -165.5,-44.6 -177.7,-51.2 -189.4,-43.4 -189.0,-29.0 -176.9,-22.3" fill="#00aed1" stroke="#00aed1"/>
<polygon points="-152.2,-8.8 -152.7,-23.4 -165.1,-30.1 -176.9,-22.3 -176.4,-7.8 -164.1,-1.0" fill="#007eae" stroke="#007eae"/>
<polygon points="-139.1,12.6 -139.7,-2.0 -152.2,-8.8 -164.1,-1.0 -163.6,13.5 -151.1,20.4" fill="#00669c" stroke="#00669c"/>
<polygon points="-125.8,34.1 -126.5,19.5 -139.1,12.6 -151.1,20.4 -150.5,34.9 -137.9,41.8" fill="#0082b2" stroke="#0082b2"/>
<polygon points="-98.9,77.2 -99.6,62.6 -112.4,55.7 -124.5,63.3 -123.8,77.9 -111.0,84.8" fill="#00b8d7" stroke="#00b8d7"/>
<polygon points="-57.9,141.0 -58.6,126.8 -71.6,120.0 -83.7,127.4 -83.0,141.6 -70.1,148.4" fill="#00669c" stroke="#00669c"/>
<polygon points="-30.7,182.3 -31.4,168.5 -44.3,161.8 -56.4,169.1 -55.7,182.9 -42.9,189.5" fill="#00a0c7" stroke="#00a0c7"/>
<polygon points="-17.3,202.4 -17.9,188.8 -30.7,182.3 -42.9,189.5 -42.1,203.1 -29.4,209.5" fill="#006a9f" stroke="#006a9f"/>
<polygon points="-4.0,222.1 -4.5,208.8 -17.3,202.4 -29.4,209.5 -28.7,222.8 -16.0,229.1" fill="#006ea2" stroke="#006ea2"/>
<polygon points="9.2,241.3 8.7,228.3 -4.0,222.1 -16.0,229.1 -15.4,242.1 -2.8,248.2" fill="#0077a9" stroke="#0077a9"/>
<polygon points="22.1,259.9 21.7,247.2 9.2,241.3 -2.8,248.2 -2.3,260.9 10.1,266.7" fill="#0079ab" stroke="#0079ab"/>
<polygon points="34.8,278.0 34.4,265.6 22.1,259.9 10.1,266.7 10.6,279.0 22.9,284.6" fill="#0084b2" stroke="#0084b2"/>
<polygon points="47.1,295.4 46.9,283.4 34.8,278.0 22.9,284.6 23.3,296.6 35.4,301.9" fill="#0088b6" stroke="#0088b6"/>
<polygon points="59.2,312.1 59.1,300.6 47.1,295.4 35.4,301.9 35.6,313.4 47.5,318.5" fill="#0099c2" stroke="#0099c2"/>
<polygon points="70.9,328.0 71.0,317.0 59.2,312.1 47.5,318.5 47.7,329.6 59.3,334.3" fill="#009ec6" stroke="#009ec6"/>
<polygon points="82.3,343.2 82.4,332.6 70.9,328.0 59.3,334.3 59.4,344.9 70.8,349.3" fill="#00afd2" stroke="#00afd2"/>
<polygon points="113.7,383.6 114.3,374.5 103.7,371.1 92.5,376.8 92.1,386.0 102.7,389.3" fill="#0099c2" stroke="#0099c2"/>
<polygon points="-190.4,-114.5 -190.4,-128.4 -202.0,-134.4 -213.5,-126.5 -213.6,-112.7 -202.0,-106.6" fill="#00aed1" stroke="#00aed1"/>
<polygon points="-178.4,-94.2 -178.5,-108.3 -190.4,-114.5 -202.0,-106.6 -201.9,-92.6 -190.2,-86.3" fill="#00aace" stroke="#00aace"/>
<polygon points="-166.1,-73.5 -166.4,-87.8 -178.4,-94.2 -190.2,-86.3 -190.0,-72.0 -178.0,-65.6" fill="#00aace" stroke="#00aace"/>
<polygon points="-153.5,-52.5 -153.9,-66.9 -166.1,-73.5 -178.0,-65.6 -177.7,-51.2 -165.5,-44.6" fill="#006ba0" stroke="#006ba0"/>
<polygon points="-140.7,-31.3 -141.1,-45.8 -153.5,-52.5 -165.5,-44.6 -165.1,-30.1 -152.7,-23.4" fill="#008cb9" stroke="#008cb9"/>
<polygon points="-127.6,-9.8 -128.1,-24.5 -140.7,-31.3 -152.7,-23.4 -152.2,-8.8 -139.7,-2.0" fill="#00669c" stroke="#00669c"/>
<polygon points="-114.3,11.7 -114.9,-3.0 -127.6,-9.8 -139.7,-2.0 -139.1,12.6 -126.5,19.5" fill="#00afd2" stroke="#00afd2"/>
<polygon points="-100.9,33.3 -101.5,18.6 -114.3,11.7 -126.5,19.5 -125.8,34.1 -113.1,41.1" fill="#006ba0" stroke="#006ba0"/>
<polygon points="-87.3,54.9 -88.0,40.2 -100.9,33.3 -113.1,41.1 -112.4,55.7 -99.6,62.6" fill="#00669c" stroke="#00669c"/>
<polygon points="-73.7,76.5 -74.3,61.9 -87.3,54.9 -99.6,62.6 -98.9,77.2 -86.0,84.2" fill="#00669c" stroke="#00669c"/>
<polygon points="-60.0,98.0 -60.7,83.4 -73.7,76.5 -86.0,84.2 -85.2,98.7 -72.3,105.6" fill="#009fc6" stroke="#009fc6"/>
<polygon points="-46.3,119.3 -47.0,104.8 -60.0,98.0 -72.3,105.6 -71.6,120.0 -58.6,126.8" fill="#007bac" stroke="#007bac"/>
<polygon points="-32.7,140.3 -33.3,126.1 -46.3,119.3 -58.6,126.8 -57.9,141.0 -45.0,147.8" fill="#00669c" stroke="#00669c"/>
<polygon points="-19.1,161.1 -19.7,147.0 -32.7,140.3 -45.0,147.8 -44.3,161.8 -31.4,168.5" fill="#007bac" stroke="#007bac"/>
<polygon points="-5.7,181.5 -6.2,167.7 -19.1,161.1 -31.4,168.5 -30.7,182.3 -17.9,188.8" fill="#00669c" stroke="#00669c"/>
<polygon points="7.7,201.6 7.1,188.0 -5.7,181.5 -17.9,188.8 -17.3,202.4 -4.5,208.8" fill="#008fbb" stroke="#008fbb"/>
<polygon points="105.0,341.2 105.3,330.6 94.0,326.2 82.4,332.6 82.3,343.2 93.5,347.4" fill="#00b7d7" stroke="#00b7d7"/>
<polygon points="115.5,355.3 116.0,345.2 105.0,341.2 93.5,347.4 93.2,357.6 104.2,361.4" fill="#00afd2" stroke="#00afd2"/>
<polygon points="125.5,368.6 126.2,359.0 115.5,355.3 104.2,361.4 103.7,371.1 114.3,374.5" fill="#009ac3" stroke="#009ac3"/>
<polygon points="135.1,380.9 135.9,371.9 125.5,368.6 114.3,374.5 113.7,383.6 124.1,386.7" fill="#00a4ca" stroke="#00a4ca"/>
<polygon points="-141.8,-74.8 -142.1,-89.2 -154.4,-95.7 -166.4,-87.8 -166.1,-73.5 -153.9,-66.9" fill="#00a9cd" stroke="#00a9cd"/>
<polygon points="-128.9,-53.7 -129.3,-68.3 -141.8,-74.8 -153.9,-66.9 -153.5,-52.5 -141.1,-45.8" fill="#00669c" stroke="#00669c"/>
<polygon points="-115.9,-32.4 -116.3,-47.0 -128.9,-53.7 -141.1,-45.8 -140.7,-31.3 -128.1,-24.5" fill="#00669c" stroke="#00669c"/>
<polygon points="-102.6,-10.8 -103.1,-25.6 -115.9,-32.4 -128.1,-24.5 -127.6,-9.8 -114.9,-3.0" fill="#006da1" stroke="#006da1"/>
<polygon points="-89.2,10.8 -89.7,-4.0 -102.6,-10.8 -114.9,-3.0 -114.3,11.7 -101.5,18.6" fill="#0070a4" stroke="#0070a4"/>
<polygon points="-75.6,32.5 -76.2,17.7 -89.2,10.8 -101.5,18.6 -100.9,33.3 -88.0,40.2" fill="#00669c" stroke="#00669c"/>
<polygon points="-62.0,54.1 -62.6,39.4 -75.6,32.5 -88.0,40.2 -87.3,54.9 -74.3,61.9" fill="#0092bd" stroke="#0092bd"/>
<polygon points="-48.3,75.7 -48.9,61.0 -62.0,54.1 -74.3,61.9 -73.7,76.5 -60.7,83.4" fill="#00669c" stroke="#00669c"/>
<polygon points="-34.6,97.2 -35.2,82.6 -48.3,75.7 -60.7,83.4 -60.0,98.0 -47.0,104.8" fill="#00a2c8" stroke="#00a2c8"/>
<polygon points="-21.0,118.5 -21.6,104.0 -34.6,97.2 -47.0,104.8 -46.3,119.3 -33.3,126.1" fill="#00b3d4" stroke="#00b3d4"/>
<polygon points="-7.4,139.5 -8.0,125.2 -21.0,118.5 -33.3,126.1 -32.7,140.3 -19.7,147.0" fill="#00669c" stroke="#00669c"/>
<polygon points="6.1,160.2 5.6,146.1 -7.4,139.5 -19.7,147.0 -19.1,161.1 -6.2,167.7" fill="#00669c" stroke="#00669c"/>
<polygon points="19.4,180.6 18.9,166.7 6.1,160.2 -6.2,167.7 -5.7,181.5 7.1,188.0" fill="#006ba0" stroke="#006ba0"/>
<polygon points="32.6,200.5 32.2,186.9 19.4,180.6 7.1,188.0 7.7,201.6 20.4,207.8" fill="#0085b4" stroke="#0085b4"/>
<polygon points="45.5,220.0 45.2,206.7 32.6,200.5 20.4,207.8 20.8,221.2 33.4,227.2" fill="#00b7d7" stroke="#00b7d7"/>
<polygon points="58.2,239.0 58.0,226.0 45.5,220.0 33.4,227.2 33.7,240.2 46.1,246.1" fill="#00a0c7" stroke="#00a0c7"/>
<polygon points="147.0,365.8 147.9,356.3 137.4,352.8 126.2,359.0 125.5,368.6 135.9,371.9" fill="#00a3c9" stroke="#00a3c9"/>
<polygon points="-189.5,-196.0 -189.2,-209.1 -200.3,-214.3 -211.7,-206.6 -212.2,-193.7 -201.1,-188.3" fill="#00b5d5" stroke="#00b5d5"/>
<polygon points="-178.4,-177.2 -178.1,-190.6 -189.5,-196.0 -201.1,-188.3 -201.4,-175.1 -190.1,-169.5" fill="#00afd1" stroke="#00afd1"/>
<polygon points="-166.8,-157.9 -166.7,-171.5 -178.4,-177.2 -190.1,-169.5 -190.2,-155.9 -178.6,-150.1" fill="#00aed1" stroke="#00aed1"/>
<polygon points="-154.8,-138.0 -154.9,-151.9 -166.8,-157.9 -178.6,-150.1 -178.6,-136.3 -166.8,-130.2" fill="#00a7cc" stroke="#00a7cc"/>
<polygon points="-142.5,-117.8 -142.7,-131.9 -154.8,-138.0 -166.8,-130.2 -166.7,-116.2 -154.6,-109.9" fill="#00a6cb" stroke="#00a6cb"/>
<polygon points="-130.0,-97.1 -130.2,-111.4 -142.5,-117.8 -154.6,-109.9 -154.4,-95.7 -142.1,-89.2" fill="#0071a5" stroke="#0071a5"/>
<polygon points="-117.1,-76.1 -117.4,-90.6 -130.0,-97.1 -142.1,-89.2 -141.8,-74.8 -129.3,-68.3" fill="#00669c" stroke="#00669c"/>
<polygon points="-104.0,-54.9 -104.4,-69.5 -117.1,-76.1 -129.3,-68.3 -128.9,-53.7 -116.3,-47.0" fill="#00669c" stroke="#00669c"/>
<polygon points="-90.8,-33.5 -91.2,-48.1 -104.0,-54.9 -116.3,-47.0 -115.9,-32.4 -103.1,-25.6" fill="#00b4d5" stroke="#00b4d5"/>
<polygon points="-77.3,-11.9 -77.9,-26.6 -90.8,-33.5 -103.1,-25.6 -102.6,-10.8 -89.7,-4.0" fill="#00679c" stroke="#00679c"/>
<polygon points="-63.8,9.8 -64.3,-5.0 -77.3,-11.9 -89.7,-4.0 -89.2,10.8 -76.2,17.7" fill="#00669c" stroke="#00669c"/>
<polygon points="-50.1,31.6 -50.7,16.8 -63.8,9.8 -76.2,17.7 -75.6,32.5 -62.6,39.4" fill="#006ba0" stroke="#006ba0"/>
<polygon points="-36.5,53.2 -37.1,38.5 -50.1,31.6 -62.6,39.4 -62.0,54.1 -48.9,61.0" fill="#0086b4" stroke="#0086b4"/>
<polygon points="-22.8,74.8 -23.4,60.2 -36.5,53.2 -48.9,61.0 -48.3,75.7 -35.2,82.6" fill="#00669c" stroke="#00669c"/>
<polygon points="-9.1,96.3 -9.7,81.7 -22.8,74.8 -35.2,82.6 -34.6,97.2 -21.6,104.0" fill="#00669c" stroke="#00669c"/>
<polygon points="4.5,117.5 3.9,103.1 -9.1,96.3 -21.6,104.0 -21.0,118.5 -8.0,125.2" fill="#008fbb" stroke="#008fbb"/>
<polygon points="18.0,138.5 17.4,124.2 4.5,117.5 -8.0,125.2 -7.4,139.5 5.6,146.1" fill="#00669c" stroke="#00669c"/>
<polygon points="31.3,159.2 30.9,145.1 18.0,138.5 5.6,146.1 6.1,160.2 18.9,166.7" fill="#00669c" stroke="#00669c"/>
<polygon points="44.5,179.5 44.1,165.6 31.3,159.2 18.9,166.7 19.4,180.6 32.2,186.9" fill="#00669c" stroke="#00669c"/>
<polygon points="57.4,199.3 57.1,185.7 44.5,179.5 32.2,186.9 32.6,200.5 45.2,206.7" fill="#0070a4" stroke="#0070a4"/>
<polygon points="70.2,218.7 69.9,205.4 57.4,199.3 45.2,206.7 45.5,220.0 58.0,226.0" fill="#0077a9" stroke="#0077a9"/>
<polygon points="82.6,237.5 82.5,224.5 70.2,218.7 58.0,226.0 58.2,239.0 70.5,244.7" fill="#007bac" stroke="#007bac"/>
<polygon points="94.7,255.7 94.7,243.1 82.6,237.5 70.5,244.7 70.7,257.4 82.7,262.8" fill="#0083b2" stroke="#0083b2"/>
<polygon points="106.5,273.3 106.6,261.0 94.7,255.7 82.7,262.8 82.8,275.1 94.6,280.3" fill="#0092bd" stroke="#0092bd"/>
<polygon points="168.1,362.7 169.2,353.2 159.0,349.9 147.9,356.3 147.0,365.8 157.1,368.9" fill="#009fc6" stroke="#009fc6"/>
<polygon points="-105.2,-98.5 -105.5,-112.8 -118.0,-119.3 -130.2,-111.4 -130.0,-97.1 -117.4,-90.6" fill="#0080b0" stroke="#0080b0"/>
<polygon points="-78.8,-56.0 -79.3,-70.7 -92.1,-77.4 -104.4,-69.5 -104.0,-54.9 -91.2,-48.1" fill="#00669c" stroke="#00669c"/>
<polygon points="-65.4,-34.5 -65.9,-49.3 -78.8,-56.0 -91.2,-48.1 -90.8,-33.5 -77.9,-26.6" fill="#007faf" stroke="#007faf"/>
<polygon points="-51.9,-12.9 -52.4,-27.7 -65.4,-34.5 -77.9,-26.6 -77.3,-11.9 -64.3,-5.0" fill="#00669c" stroke="#00669c"/>
<polygon points="-38.2,8.9 -38.8,-5.9 -51.9,-12.9 -64.3,-5.0 -63.8,9.8 -50.7,16.8" fill="#00669c" stroke="#00669c"/>
<polygon points="-24.5,30.6 -25.1,15.8 -38.2,8.9 -50.7,16.8 -50.1,31.6 -37.1,38.5" fill="#00689d" stroke="#00689d"/>
<polygon points="-10.9,52.3 -11.4,37.5 -24.5,30.6 -37.1,38.5 -36.5,53.2 -23.4,60.2" fill="#0087b5" stroke="#0087b5"/>
<polygon points="2.8,73.9 2.3,59.2 -10.9,52.3 -23.4,60.2 -22.8,74.8 -9.7,81.7" fill="#00669c" stroke="#00669c"/>
<polygon points="16.4,95.3 15.9,80.7 2.8,73.9 -9.7,81.7 -9.1,96.3 3.9,103.1" fill="#008ab8" stroke="#008ab8"/>
<polygon points="29.9,116.5 29.4,102.1 16.4,95.3 3.9,103.1 4.5,117.5 17.4,124.2" fill="#00669c" stroke="#00669c"/>
<polygon points="43.3,137.4 42.8,123.2 29.9,116.5 17.4,124.2 18.0,138.5 30.9,145.1" fill="#0076a8" stroke="#0076a8"/>
<polygon points="56.4,158.0 56.1,143.9 43.3,137.4 30.9,145.1 31.3,159.2 44.1,165.6" fill="#0077a9" stroke="#0077a9"/>
<polygon points="69.4,178.2 69.1,164.3 56.4,158.0 44.1,165.6 44.5,179.5 57.1,185.7" fill="#0095bf" stroke="#0095bf"/>
<polygon points="82.1,197.9 81.9,184.3 69.4,178.2 57.1,185.7 57.4,199.3 69.9,205.4" fill="#0098c2" stroke="#0098c2"/>
<polygon points="106.7,235.8 106.7,222.8 94.6,217.1 82.5,224.5 82.6,237.5 94.7,243.1" fill="#00abcf" stroke="#00abcf"/>
<polygon points="129.9,271.2 130.2,259.0 118.5,253.8 106.6,261.0 106.5,273.3 118.1,278.3" fill="#007eae" stroke="#007eae"/>
<polygon points="140.9,287.9 141.3,276.1 129.9,271.2 118.1,278.3 117.9,290.2 129.2,294.9" fill="#00a3c9" stroke="#00a3c9"/>
<polygon points="171.1,333.3 172.0,322.9 161.5,319.0 150.2,325.7 149.4,336.2 159.9,339.9" fill="#0093be" stroke="#0093be"/>
<polygon points="180.2,346.7 181.3,336.8 171.1,333.3 159.9,339.9 159.0,349.9 169.2,353.2" fill="#009ac3" stroke="#009ac3"/>
<polygon points="188.7,359.2 190.0,349.8 180.2,346.7 169.2,353.2 168.1,362.7 177.9,365.6" fill="#009ec6" stroke="#009ec6"/>
<polygon points="-93.2,-120.7 -93.5,-134.9 -106.0,-141.2 -118.2,-133.4 -118.0,-119.3 -105.5,-112.8" fill="#00a9cd" stroke="#00a9cd"/>
<polygon points="-53.4,-57.1 -53.9,-71.8 -66.8,-78.6 -79.3,-70.7 -78.8,-56.0 -65.9,-49.3" fill="#00669c" stroke="#00669c"/>
<polygon points="-39.9,-35.6 -40.4,-50.3 -53.4,-57.1 -65.9,-49.3 -65.4,-34.5 -52.4,-27.7" fill="#00669c" stroke="#00669c"/>
<polygon points="-26.2,-13.9 -26.8,-28.7 -39.9,-35.6 -52.4,-27.7 -51.9,-12.9 -38.8,-5.9" fill="#00669c" stroke="#00669c"/>
<polygon points="-12.6,7.9 -13.1,-6.9 -26.2,-13.9 -38.8,-5.9 -38.2,8.9 -25.1,15.8" fill="#00669c" stroke="#00669c"/>
<polygon points="1.1,29.7 0.6,14.8 -12.6,7.9 -25.1,15.8 -24.5,30.6 -11.4,37.5" fill="#00669c" stroke="#00669c"/>
<polygon points="14.8,51.3 14.2,36.6 1.1,29.7 -11.4,37.5 -10.9,52.3 2.3,59.2" fill="#009cc4" stroke="#009cc4"/>
<polygon points="28.4,72.9 27.9,58.2 14.8,51.3 2.3,59.2 2.8,73.9 15.9,80.7" fill="#00669c" stroke="#00669c"/>
<polygon points="41.9,94.3 41.4,79.7 28.4,72.9 15.9,80.7 16.4,95.3 29.4,102.1" fill="#00669c" stroke="#00669c"/>
<polygon points="55.3,115.4 54.8,101.0 41.9,94.3 29.4,102.1 29.9,116.5 42.8,123.2" fill="#00b3d4" stroke="#00b3d4"/>
<polygon points="68.5,136.2 68.1,122.0 55.3,115.4 42.8,123.2 43.3,137.4 56.1,143.9" fill="#007eae" stroke="#007eae"/>
<polygon points="81.4,156.7 81.1,142.6 68.5,136.2 56.1,143.9 56.4,158.0 69.1,164.3" fill="#0084b3" stroke="#0084b3"/>
<polygon points="94.2,176.7 94.0,162.9 81.4,156.7 69.1,164.3 69.4,178.2 81.9,184.3" fill="#0090bc" stroke="#0090bc"/>
<polygon points="106.6,196.3 106.5,182.8 94.2,176.7 81.9,184.3 82.1,197.9 94.5,203.9" fill="#0097c1" stroke="#0097c1"/>
<polygon points="118.8,215.4 118.8,202.2 106.6,196.3 94.5,203.9 94.6,217.1 106.7,222.8" fill="#00a9cd" stroke="#00a9cd"/>
<polygon points="142.0,251.7 142.3,239.2 130.6,233.9 118.6,241.3 118.5,253.8 130.2,259.0" fill="#009ac3" stroke="#009ac3"/>
<polygon points="153.0,268.9 153.4,256.8 142.0,251.7 130.2,259.0 129.9,271.2 141.3,276.1" fill="#00689d" stroke="#00689d"/>
<polygon points="163.6,285.4 164.1,273.7 153.0,268.9 141.3,276.1 140.9,287.9 152.0,292.5" fill="#00b6d7" stroke="#00b6d7"/>
<polygon points="183.3,316.0 184.2,305.2 173.7,301.1 162.3,308.1 161.5,319.0 172.0,322.9" fill="#0090bc" stroke="#0090bc"/>
<polygon points="200.9,343.2 202.1,333.3 192.3,330.0 181.3,336.8 180.2,346.7 190.0,349.8" fill="#668cde" stroke="#668cde"/>
<polygon points="-94.0,-162.9 -94.2,-176.7 -106.5,-182.8 -118.7,-175.2 -118.6,-161.4 -106.2,-155.2" fill="#0099c2" stroke="#0099c2"/>
<polygon points="-81.1,-142.6 -81.4,-156.7 -94.0,-162.9 -106.2,-155.2 -106.0,-141.2 -93.5,-134.9" fill="#0078aa" stroke="#0078aa"/>
<polygon points="-68.1,-122.0 -68.5,-136.2 -81.1,-142.6 -93.5,-134.9 -93.2,-120.7 -80.5,-114.2" fill="#00669c" stroke="#00669c"/>
<polygon points="-54.8,-101.0 -55.3,-115.4 -68.1,-122.0 -80.5,-114.2 -80.1,-99.8 -67.3,-93.1" fill="#00669c" stroke="#00669c"/>
<polygon points="-41.4,-79.7 -41.9,-94.3 -54.8,-101.0 -67.3,-93.1 -66.8,-78.6 -53.9,-71.8" fill="#00669c" stroke="#00669c"/>
<polygon points="-27.9,-58.2 -28.4,-72.9 -41.4,-79.7 -53.9,-71.8 -53.4,-57.1 -40.4,-50.3" fill="#00669c" stroke="#00669c"/>
<polygon points="-14.2,-36.6 -14.8,-51.3 -27.9,-58.2 -40.4,-50.3 -39.9,-35.6 -26.8,-28.7" fill="#0081b0" stroke="#0081b0"/>
<polygon points="-0.6,-14.8 -1.1,-29.7 -14.2,-36.6 -26.8,-28.7 -26.2,-13.9 -13.1,-6.9" fill="#00669c" stroke="#00669c"/>
<polygon points="13.1,6.9 12.6,-7.9 -0.6,-14.8 -13.1,-6.9 -12.6,7.9 0.6,14.8" fill="#00669c" stroke="#00669c"/>
<polygon points="26.8,28.7 26.2,13.9 13.1,6.9 0.6,14.8 1.1,29.7 14.2,36.6" fill="#0071a5" stroke="#0071a5"/>
<polygon points="40.4,50.3 39.9,35.6 26.8,28.7 14.2,36.6 14.8,51.3 27.9,58.2" fill="#00669c" stroke="#00669c"/>
<polygon points="53.9,71.8 53.4,57.1 40.4,50.3 27.9,58.2 28.4,72.9 41.4,79.7" fill="#00669c" stroke="#00669c"/>
<polygon points="67.3,93.1 66.8,78.6 53.9,71.8 41.4,79.7 41.9,94.3 54.8,101.0" fill="#00669c" stroke="#00669c"/>
<polygon points="80.5,114.2 80.1,99.8 67.3,93.1 54.8,101.0 55.3,115.4 68.1,122.0" fill="#00669c" stroke="#00669c"/>
<polygon points="93.5,134.9 93.2,120.7 80.5,114.2 68.1,122.0 68.5,136.2 81.1,142.6" fill="#0070a3" stroke="#0070a3"/>
<polygon points="106.2,155.2 106.0,141.2 93.5,134.9 81.1,142.6 81.4,156.7 94.0,162.9" fill="#0079ab" stroke="#0079ab"/>
<polygon points="118.7,175.2 118.6,161.4 106.2,155.2 94.0,162.9 94.2,176.7 106.5,182.8" fill="#007faf" stroke="#007faf"/>
<polygon points="130.8,194.6 130.8,181.1 118.7,175.2 106.5,182.8 106.6,196.3 118.8,202.2" fill="#0086b4" stroke="#0086b4"/>
<polygon points="165.1,249.4 165.5,237.0 154.1,231.8 142.3,239.2 142.0,251.7 153.4,256.8" fill="#00669c" stroke="#00669c"/>
<polygon points="175.7,266.4 176.2,254.3 165.1,249.4 153.4,256.8 153.0,268.9 164.1,273.7" fill="#0099c2" stroke="#0099c2"/>
<polygon points="185.8,282.6 186.5,271.0 175.7,266.4 164.1,273.7 163.6,285.4 174.4,289.8" fill="#00abcf" stroke="#00abcf"/>
<polygon points="195.4,298.1 196.3,286.9 185.8,282.6 174.4,289.8 173.7,301.1 184.2,305.2" fill="#008cb8" stroke="#008cb8"/>
<polygon points="204.5,312.7 205.6,302.0 195.4,298.1 184.2,305.2 183.3,316.0 193.4,319.7" fill="#00acd0" stroke="#00acd0"/>
<polygon points="213.0,326.5 214.3,316.2 204.5,312.7 193.4,319.7 192.3,330.0 202.1,333.3" fill="#6384d6" stroke="#6384d6"/>
<polygon points="221.0,339.4 222.4,329.6 213.0,326.5 202.1,333.3 200.9,343.2 210.3,346.1" fill="#668dde" stroke="#668dde"/>
<polygon points="-118.6,-241.3 -118.5,-253.8 -130.2,-259.0 -142.0,-251.7 -142.3,-239.2 -130.6,-233.9" fill="#00b3d4" stroke="#00b3d4"/>
<polygon points="-69.1,-164.3 -69.4,-178.2 -81.9,-184.3 -94.2,-176.7 -94.0,-162.9 -81.4,-156.7" fill="#009ec6" stroke="#009ec6"/>
<polygon points="-56.1,-143.9 -56.4,-158.0 -69.1,-164.3 -81.4,-156.7 -81.1,-142.6 -68.5,-136.2" fill="#00a7cc" stroke="#00a7cc"/>
<polygon points="-42.8,-123.2 -43.3,-137.4 -56.1,-143.9 -68.5,-136.2 -68.1,-122.0 -55.3,-115.4" fill="#0096c0" stroke="#0096c0"/>
<polygon points="-29.4,-102.1 -29.9,-116.5 -42.8,-123.2 -55.3,-115.4 -54.8,-101.0 -41.9,-94.3" fill="#0084b2" stroke="#0084b2"/>
<polygon points="-15.9,-80.7 -16.4,-95.3 -29.4,-102.1 -41.9,-94.3 -41.4,-79.7 -28.4,-72.9" fill="#00b2d3" stroke="#00b2d3"/>
<polygon points="-2.3,-59.2 -2.8,-73.9 -15.9,-80.7 -28.4,-72.9 -27.9,-58.2 -14.8,-51.3" fill="#00669c" stroke="#00669c"/>
<polygon points="11.4,-37.5 10.9,-52.3 -2.3,-59.2 -14.8,-51.3 -14.2,-36.6 -1.1,-29.7" fill="#00669c" stroke="#00669c"/>
<polygon points="25.1,-15.8 24.5,-30.6 11.4,-37.5 -1.1,-29.7 -0.6,-14.8 12.6,-7.9" fill="#00669c" stroke="#00669c"/>
<polygon points="38.8,5.9 38.2,-8.9 25.1,-15.8 12.6,-7.9 13.1,6.9 26.2,13.9" fill="#00669c" stroke="#00669c"/>
<polygon points="52.4,27.7 51.9,12.9 38.8,5.9 26.2,13.9 26.8,28.7 39.9,35.6" fill="#0070a4" stroke="#0070a4"/>
<polygon points="65.9,49.3 65.4,34.5 52.4,27.7 39.9,35.6 40.4,50.3 53.4,57.1" fill="#00669c" stroke="#00669c"/>
<polygon points="79.3,70.7 78.8,56.0 65.9,49.3 53.4,57.1 53.9,71.8 66.8,78.6" fill="#00669c" stroke="#00669c"/>
<polygon points="92.5,91.9 92.1,77.4 79.3,70.7 66.8,78.6 67.3,93.1 80.1,99.8" fill="#0073a6" stroke="#0073a6"/>
<polygon points="105.5,112.8 105.2,98.5 92.5,91.9 80.1,99.8 80.5,114.2 93.2,120.7" fill="#009fc6" stroke="#009fc6"/>
<polygon points="118.2,133.4 118.0,119.3 105.5,112.8 93.2,120.7 93.5,134.9 106.0,141.2" fill="#00a6cb" stroke="#00a6cb"/>
<polygon points="130.7,153.6 130.6,139.7 118.2,133.4 106.0,141.2 106.2,155.2 118.6,161.4" fill="#0094be" stroke="#0094be"/>
<polygon points="142.9,173.4 142.9,159.7 130.7,153.6 118.6,161.4 118.7,175.2 130.8,181.1" fill="#00669c" stroke="#00669c"/>
<polygon points="154.7,192.7 154.8,179.2 142.9,173.4 130.8,181.1 130.8,194.6 142.8,200.3" fill="#0081b1" stroke="#0081b1"/>
<polygon points="177.2,229.5 177.6,216.7 166.1,211.4 154.3,218.9 154.1,231.8 165.5,237.0" fill="#00669c" stroke="#00669c"/>
<polygon points="187.8,246.9 188.3,234.5 177.2,229.5 165.5,237.0 165.1,249.4 176.2,254.3" fill="#00b1d3" stroke="#00b1d3"/>
<polygon points="207.5,279.6 208.4,268.0 197.9,263.6 186.5,271.0 185.8,282.6 196.3,286.9" fill="#0089b7" stroke="#0089b7"/>
<polygon points="233.1,322.7 234.6,312.5 225.1,309.2 214.3,316.2 213.0,326.5 222.4,329.6" fill="#6386d8" stroke="#6386d8"/>
<polygon points="-94.7,-243.1 -94.7,-255.7 -106.6,-261.0 -118.5,-253.8 -118.6,-241.3 -106.7,-235.8" fill="#00abcf" stroke="#00abcf"/>
<polygon points="-57.1,-185.7 -57.4,-199.3 -69.9,-205.4 -82.1,-197.9 -81.9,-184.3 -69.4,-178.2" fill="#009dc5" stroke="#009dc5"/>
<polygon points="-3.9,-103.1 -4.5,-117.5 -17.4,-124.2 -29.9,-116.5 -29.4,-102.1 -16.4,-95.3" fill="#0075a7" stroke="#0075a7"/>
<polygon points="9.7,-81.7 9.1,-96.3 -3.9,-103.1 -16.4,-95.3 -15.9,-80.7 -2.8,-73.9" fill="#00669c" stroke="#00669c"/>
<polygon points="23.4,-60.2 22.8,-74.8 9.7,-81.7 -2.8,-73.9 -2.3,-59.2 10.9,-52.3" fill="#00669c" stroke="#00669c"/>
<polygon points="37.1,-38.5 36.5,-53.2 23.4,-60.2 10.9,-52.3 11.4,-37.5 24.5,-30.6" fill="#00669c" stroke="#00669c"/>
<polygon points="50.7,-16.8 50.1,-31.6 37.1,-38.5 24.5,-30.6 25.1,-15.8 38.2,-8.9" fill="#00669c" stroke="#00669c"/>
<polygon points="64.3,5.0 63.8,-9.8 50.7,-16.8 38.2,-8.9 38.8,5.9 51.9,12.9" fill="#00669c" stroke="#00669c"/>
<polygon points="77.9,26.6 77.3,11.9 64.3,5.0 51.9,12.9 52.4,27.7 65.4,34.5" fill="#00669c" stroke="#00669c"/>
<polygon points="91.2,48.1 90.8,33.5 77.9,26.6 65.4,34.5 65.9,49.3 78.8,56.0" fill="#00669c" stroke="#00669c"/>
<polygon points="104.4,69.5 104.0,54.9 91.2,48.1 78.8,56.0 79.3,70.7 92.1,77.4" fill="#00669c" stroke="#00669c"/>
<polygon points="142.7,131.9 142.5,117.8 130.2,111.4 118.0,119.3 118.2,133.4 130.6,139.7" fill="#0090bb" stroke="#0090bb"/>
<polygon points="154.9,151.9 154.8,138.0 142.7,131.9 130.6,139.7 130.7,153.6 142.9,159.7" fill="#00669c" stroke="#00669c"/>
<polygon points="166.7,171.5 166.8,157.9 154.9,151.9 142.9,159.7 142.9,173.4 154.8,179.2" fill="#0097c1" stroke="#0097c1"/>
<polygon points="178.1,190.6 178.4,177.2 166.7,171.5 154.8,179.2 154.7,192.7 166.4,198.3" fill="#007cad" stroke="#007cad"/>
<polygon points="189.2,209.1 189.5,196.0 178.1,190.6 166.4,198.3 166.1,211.4 177.6,216.7" fill="#00669c" stroke="#00669c"/>
<polygon points="199.8,226.9 200.3,214.3 189.2,209.1 177.6,216.7 177.2,229.5 188.3,234.5" fill="#007dae" stroke="#007dae"/>
<polygon points="209.9,244.1 210.6,231.8 199.8,226.9 188.3,234.5 187.8,246.9 198.6,251.6" fill="#00b7d7" stroke="#00b7d7"/>
<polygon points="219.6,260.6 220.4,248.7 209.9,244.1 198.6,251.6 197.9,263.6 208.4,268.0" fill="#007aab" stroke="#007aab"/>
<polygon points="228.7,276.4 229.7,264.9 219.6,260.6 208.4,268.0 207.5,279.6 217.7,283.7" fill="#0098c1" stroke="#0098c1"/>
<polygon points="237.2,291.3 238.4,280.2 228.7,276.4 217.7,283.7 216.6,294.8 226.4,298.5" fill="#00b1d3" stroke="#00b1d3"/>
<polygon points="245.2,305.4 246.6,294.8 237.2,291.3 226.4,298.5 225.1,309.2 234.6,312.5" fill="#6386d8" stroke="#6386d8"/>
<polygon points="252.6,318.6 254.2,308.5 245.2,305.4 234.6,312.5 233.1,322.7 242.1,325.6" fill="#668ddf" stroke="#668ddf"/>
<polygon points="-70.5,-244.7 -70.7,-257.4 -82.7,-262.8 -94.7,-255.7 -94.7,-243.1 -82.6,-237.5" fill="#00a0c7" stroke="#00a0c7"/>
<polygon points="-32.2,-186.9 -32.6,-200.5 -45.2,-206.7 -57.4,-199.3 -57.1,-185.7 -44.5,-179.5" fill="#0091bc" stroke="#0091bc"/>
<polygon points="-5.6,-146.1 -6.1,-160.2 -18.9,-166.7 -31.3,-159.2 -30.9,-145.1 -18.0,-138.5" fill="#009cc4" stroke="#009cc4"/>
<polygon points="8.0,-125.2 7.4,-139.5 -5.6,-146.1 -18.0,-138.5 -17.4,-124.2 -4.5,-117.5" fill="#00669c" stroke="#00669c"/>
<polygon points="21.6,-104.0 21.0,-118.5 8.0,-125.2 -4.5,-117.5 -3.9,-103.1 9.1,-96.3" fill="#00669c" stroke="#00669c"/>
<polygon points="35.2,-82.6 34.6,-97.2 21.6,-104.0 9.1,-96.3 9.7,-81.7 22.8,-74.8" fill="#00669c" stroke="#00669c"/>
<polygon points="48.9,-61.0 48.3,-75.7 35.2,-82.6 22.8,-74.8 23.4,-60.2 36.5,-53.2" fill="#00669c" stroke="#00669c"/>
<polygon points="62.6,-39.4 62.0,-54.1 48.9,-61.0 36.5,-53.2 37.1,-38.5 50.1,-31.6" fill="#007dae" stroke="#007dae"/>
<polygon points="76.2,-17.7 75.6,-32.5 62.6,-39.4 50.1,-31.6 50.7,-16.8 63.8,-9.8" fill="#0085b4" stroke="#0085b4"/>
<polygon points="89.7,4.0 89.2,-10.8 76.2,-17.7 63.8,-9.8 64.3,5.0 77.3,11.9" fill="#00669c" stroke="#00669c"/>
<polygon points="103.1,25.6 102.6,10.8 89.7,4.0 77.3,11.9 77.9,26.6 90.8,33.5" fill="#00669c" stroke="#00669c"/>
<polygon points="116.3,47.0 115.9,32.4 103.1,25.6 90.8,33.5 91.2,48.1 104.0,54.9" fill="#00669c" stroke="#00669c"/>
<polygon points="129.3,68.3 128.9,53.7 116.3,47.0 104.0,54.9 104.4,69.5 117.1,76.1" fill="#00669c" stroke="#00669c"/>
<polygon points="142.1,89.2 141.8,74.8 129.3,68.3 117.1,76.1 117.4,90.6 130.0,97.1" fill="#00a9cd" stroke="#00a9cd"/>
<polygon points="154.6,109.9 154.4,95.7 142.1,89.2 130.0,97.1 130.2,111.4 142.5,117.8" fill="#009bc3" stroke="#009bc3"/>
<polygon points="166.8,130.2 166.7,116.2 154.6,109.9 142.5,117.8 142.7,131.9 154.8,138.0" fill="#00669c" stroke="#00669c"/>
<polygon points="178.6,150.1 178.6,136.3 166.8,130.2 154.8,138.0 154.9,151.9 166.8,157.9" fill="#007bac" stroke="#007bac"/>
<polygon points="190.1,169.5 190.2,155.9 178.6,150.1 166.8,157.9 166.7,171.5 178.4,177.2" fill="#006ea2" stroke="#006ea2"/>
<polygon points="201.1,188.3 201.4,175.1 190.1,169.5 178.4,177.2 178.1,190.6 189.5,196.0" fill="#00669c" stroke="#00669c"/>
<polygon points="211.7,206.6 212.2,193.7 201.1,188.3 189.5,196.0 189.2,209.1 200.3,214.3" fill="#00a2c8" stroke="#00a2c8"/>
<polygon points="221.9,224.2 222.5,211.7 211.7,206.6 200.3,214.3 199.8,226.9 210.6,231.8" fill="#0083b2" stroke="#0083b2"/>
<polygon points="231.5,241.2 232.3,229.0 221.9,224.2 210.6,231.8 209.9,244.1 220.4,248.7" fill="#0079aa" stroke="#0079aa"/>
<polygon points="240.6,257.4 241.6,245.6 231.5,241.2 220.4,248.7 219.6,260.6 229.7,264.9" fill="#00b5d6" stroke="#00b5d6"/>
<polygon points="264.6,301.3 266.1,290.8 257.2,287.5 246.6,294.8 245.2,305.4 254.2,308.5" fill="#658adc" stroke="#658adc"/>
<polygon points="-126.2,-359.0 -125.5,-368.6 -135.9,-371.9 -147.0,-365.8 -147.9,-356.3 -137.4,-352.8" fill="#00b7d7" stroke="#00b7d7"/>
<polygon points="-46.1,-246.1 -46.4,-258.8 -58.7,-264.3 -70.7,-257.4 -70.5,-244.7 -58.2,-239.0" fill="#009ac3" stroke="#009ac3"/>
<polygon points="-7.1,-188.0 -7.7,-201.6 -20.4,-207.8 -32.6,-200.5 -32.2,-186.9 -19.4,-180.6" fill="#0085b3" stroke="#0085b3"/>
<polygon points="6.2,-167.7 5.7,-181.5 -7.1,-188.0 -19.4,-180.6 -18.9,-166.7 -6.1,-160.2" fill="#009ec6" stroke="#009ec6"/>
<polygon points="19.7,-147.0 19.1,-161.1 6.2,-167.7 -6.1,-160.2 -5.6,-146.1 7.4,-139.5" fill="#0076a8" stroke="#0076a8"/>
<polygon points="33.3,-126.1 32.7,-140.3 19.7,-147.0 7.4,-139.5 8.0,-125.2 21.0,-118.5" fill="#00669c" stroke="#00669c"/>
<polygon points="47.0,-104.8 46.3,-119.3 33.3,-126.1 21.0,-118.5 21.6,-104.0 34.6,-97.2" fill="#00669c" stroke="#00669c"/>
<polygon points="60.7,-83.4 60.0,-98.0 47.0,-104.8 34.6,-97.2 35.2,-82.6 48.3,-75.7" fill="#00669c" stroke="#00669c"/>
<polygon points="74.3,-61.9 73.7,-76.5 60.7,-83.4 48.3,-75.7 48.9,-61.0 62.0,-54.1" fill="#00669c" stroke="#00669c"/>
<polygon points="88.0,-40.2 87.3,-54.9 74.3,-61.9 62.0,-54.1 62.6,-39.4 75.6,-32.5" fill="#00669c" stroke="#00669c"/>
<polygon points="101.5,-18.6 100.9,-33.3 88.0,-40.2 75.6,-32.5 76.2,-17.7 89.2,-10.8" fill="#00669c" stroke="#00669c"/>
<polygon points="114.9,3.0 114.3,-11.7 101.5,-18.6 89.2,-10.8 89.7,4.0 102.6,10.8" fill="#00669c" stroke="#00669c"/>
<polygon points="128.1,24.5 127.6,9.8 114.9,3.0 102.6,10.8 103.1,25.6 115.9,32.4" fill="#006ba0" stroke="#006ba0"/>
<polygon points="141.1,45.8 140.7,31.3 128.1,24.5 115.9,32.4 116.3,47.0 128.9,53.7" fill="#00669c" stroke="#00669c"/>
<polygon points="153.9,66.9 153.5,52.5 141.1,45.8 128.9,53.7 129.3,68.3 141.8,74.8" fill="#0071a5" stroke="#0071a5"/>
<polygon points="166.4,87.8 166.1,73.5 153.9,66.9 141.8,74.8 142.1,89.2 154.4,95.7" fill="#00669c" stroke="#00669c"/>
<polygon points="178.5,108.3 178.4,94.2 166.4,87.8 154.4,95.7 154.6,109.9 166.7,116.2" fill="#00669c" stroke="#00669c"/>
<polygon points="190.4,128.4 190.4,114.5 178.5,108.3 166.7,116.2 166.8,130.2 178.6,136.3" fill="#00aace" stroke="#00aace"/>
<polygon points="201.9,148.1 202.0,134.4 190.4,128.4 178.6,136.3 178.6,150.1 190.2,155.9" fill="#00a6cb" stroke="#00a6cb"/>
<polygon points="212.9,167.3 213.2,153.8 201.9,148.1 190.2,155.9 190.1,169.5 201.4,175.1" fill="#00679c" stroke="#00679c"/>
<polygon points="233.7,203.9 234.3,191.1 223.5,185.9 212.2,193.7 211.7,206.6 222.5,211.7" fill="#007cad" stroke="#007cad"/>
<polygon points="243.3,221.3 244.1,208.9 233.7,203.9 222.5,211.7 221.9,224.2 232.3,229.0" fill="#0073a6" stroke="#0073a6"/>
<polygon points="269.0,269.1 270.4,257.9 261.0,254.0 250.4,261.5 249.2,272.9 258.6,276.6" fill="#70a5f5" stroke="#70a5f5"/>
<polygon points="276.4,283.5 278.0,272.7 269.0,269.1 258.6,276.6 257.2,287.5 266.1,290.8" fill="#6284d6" stroke="#6284d6"/>
<polygon points="-114.3,-374.5 -113.7,-383.6 -124.1,-386.7 -135.1,-380.9 -135.9,-371.9 -125.5,-368.6" fill="#00b5d6" stroke="#00b5d6"/>
<polygon points="-104.2,-361.4 -103.7,-371.1 -114.3,-374.5 -125.5,-368.6 -126.2,-359.0 -115.5,-355.3" fill="#00b3d5" stroke="#00b3d5"/>
<polygon points="-93.5,-347.4 -93.2,-357.6 -104.2,-361.4 -115.5,-355.3 -116.0,-345.2 -105.0,-341.2" fill="#00b2d4" stroke="#00b2d4"/>
<polygon points="-21.7,-247.2 -22.1,-259.9 -34.4,-265.6 -46.4,-258.8 -46.1,-246.1 -33.7,-240.2" fill="#0099c2" stroke="#0099c2"/>
<polygon points="4.5,-208.8 4.0,-222.1 -8.7,-228.3 -20.8,-221.2 -20.4,-207.8 -7.7,-201.6" fill="#0098c1" stroke="#0098c1"/>
<polygon points="17.9,-188.8 17.3,-202.4 4.5,-208.8 -7.7,-201.6 -7.1,-188.0 5.7,-181.5" fill="#0072a5" stroke="#0072a5"/>
<polygon points="31.4,-168.5 30.7,-182.3 17.9,-188.8 5.7,-181.5 6.2,-167.7 19.1,-161.1" fill="#008ab8" stroke="#008ab8"/>
<polygon points="58.6,-126.8 57.9,-141.0 45.0,-147.8 32.7,-140.3 33.3,-126.1 46.3,-119.3" fill="#00669c" stroke="#00669c"/>
<polygon points="72.3,-105.6 71.6,-120.0 58.6,-126.8 46.3,-119.3 47.0,-104.8 60.0,-98.0" fill="#00669c" stroke="#00669c"/>
<polygon points="86.0,-84.2 85.2,-98.7 72.3,-105.6 60.0,-98.0 60.7,-83.4 73.7,-76.5" fill="#00689d" stroke="#00689d"/>
<polygon points="99.6,-62.6 98.9,-77.2 86.0,-84.2 73.7,-76.5 74.3,-61.9 87.3,-54.9" fill="#00669c" stroke="#00669c"/>
<polygon points="113.1,-41.1 112.4,-55.7 99.6,-62.6 87.3,-54.9 88.0,-40.2 100.9,-33.3" fill="#00669c" stroke="#00669c"/>
<polygon points="126.5,-19.5 125.8,-34.1 113.1,-41.1 100.9,-33.3 101.5,-18.6 114.3,-11.7" fill="#00669c" stroke="#00669c"/>
<polygon points="139.7,2.0 139.1,-12.6 126.5,-19.5 114.3,-11.7 114.9,3.0 127.6,9.8" fill="#00669c" stroke="#00669c"/>
<polygon points="152.7,23.4 152.2,8.8 139.7,2.0 127.6,9.8 128.1,24.5 140.7,31.3" fill="#00669c" stroke="#00669c"/>
<polygon points="165.5,44.6 165.1,30.1 152.7,23.4 140.7,31.3 141.1,45.8 153.5,52.5" fill="#00669c" stroke="#00669c"/>
<polygon points="178.0,65.6 177.7,51.2 165.5,44.6 153.5,52.5 153.9,66.9 166.1,73.5" fill="#00669c" stroke="#00669c"/>
<polygon points="190.2,86.3 190.0,72.0 178.0,65.6 166.1,73.5 166.4,87.8 178.4,94.2" fill="#00669c" stroke="#00669c"/>
<polygon points="202.0,106.6 201.9,92.6 190.2,86.3 178.4,94.2 178.5,108.3 190.4,114.5" fill="#00669c" stroke="#00669c"/>
<polygon points="213.5,126.5 213.6,112.7 202.0,106.6 190.4,114.5 190.4,128.4 202.0,134.4" fill="#0072a5" stroke="#0072a5"/>
<polygon points="224.6,146.0 224.8,132.4 213.5,126.5 202.0,134.4 201.9,148.1 213.2,153.8" fill="#00679c" stroke="#00679c"/>
<polygon points="235.2,165.0 235.6,151.6 224.6,146.0 213.2,153.8 212.9,167.3 224.0,172.8" fill="#008db9" stroke="#008db9"/>
<polygon points="245.4,183.4 245.9,170.3 235.2,165.0 224.0,172.8 223.5,185.9 234.3,191.1" fill="#008bb8" stroke="#008bb8"/>
<polygon points="255.0,201.1 255.7,188.4 245.4,183.4 234.3,191.1 233.7,203.9 244.1,208.9" fill="#0074a6" stroke="#0074a6"/>
<polygon points="264.2,218.3 265.0,205.9 255.0,201.1 244.1,208.9 243.3,221.3 253.4,225.9" fill="#00b5d5" stroke="#00b5d5"/>
<polygon points="272.7,234.7 273.8,222.7 264.2,218.3 253.4,225.9 252.5,238.0 262.2,242.3" fill="#00a6cb" stroke="#00a6cb"/>
<polygon points="280.8,250.3 282.0,238.8 272.7,234.7 262.2,242.3 261.0,254.0 270.4,257.9" fill="#008eba" stroke="#008eba"/>
<polygon points="288.2,265.2 289.6,254.1 280.8,250.3 270.4,257.9 269.0,269.1 278.0,272.7" fill="#6181d3" stroke="#6181d3"/>
<polygon points="294.9,279.2 296.6,268.6 288.2,265.2 278.0,272.7 276.4,283.5 285.0,286.6" fill="#6488da" stroke="#6488da"/>
<polygon points="-92.5,-376.8 -92.1,-386.0 -102.7,-389.3 -113.7,-383.6 -114.3,-374.5 -103.7,-371.1" fill="#00b6d6" stroke="#00b6d6"/>
<polygon points="-70.8,-349.3 -70.7,-359.5 -81.9,-363.5 -93.2,-357.6 -93.5,-347.4 -82.3,-343.2" fill="#00aed1" stroke="#00aed1"/>
<polygon points="-59.3,-334.3 -59.4,-344.9 -70.8,-349.3 -82.3,-343.2 -82.4,-332.6 -70.9,-328.0" fill="#00add0" stroke="#00add0"/>
<polygon points="-47.5,-318.5 -47.7,-329.6 -59.3,-334.3 -70.9,-328.0 -71.0,-317.0 -59.2,-312.1" fill="#00accf" stroke="#00accf"/>
<polygon points="-35.4,-301.9 -35.6,-313.4 -47.5,-318.5 -59.2,-312.1 -59.1,-300.6 -47.1,-295.4" fill="#00a6cb" stroke="#00a6cb"/>
<polygon points="-22.9,-284.6 -23.3,-296.6 -35.4,-301.9 -47.1,-295.4 -46.9,-283.4 -34.8,-278.0" fill="#009fc6" stroke="#009fc6"/>
<polygon points="-10.1,-266.7 -10.6,-279.0 -22.9,-284.6 -34.8,-278.0 -34.4,-265.6 -22.1,-259.9" fill="#009ac3" stroke="#009ac3"/>
<polygon points="2.8,-248.2 2.3,-260.9 -10.1,-266.7 -22.1,-259.9 -21.7,-247.2 -9.2,-241.3" fill="#0096c0" stroke="#0096c0"/>
<polygon points="16.0,-229.1 15.4,-242.1 2.8,-248.2 -9.2,-241.3 -8.7,-228.3 4.0,-222.1" fill="#008cb9" stroke="#008cb9"/>
<polygon points="29.4,-209.5 28.7,-222.8 16.0,-229.1 4.0,-222.1 4.5,-208.8 17.3,-202.4" fill="#0074a7" stroke="#0074a7"/>
<polygon points="42.9,-189.5 42.1,-203.1 29.4,-209.5 17.3,-202.4 17.9,-188.8 30.7,-182.3" fill="#00669c" stroke="#00669c"/>
<polygon points="56.4,-169.1 55.7,-182.9 42.9,-189.5 30.7,-182.3 31.4,-168.5 44.3,-161.8" fill="#00669c" stroke="#00669c"/>
<polygon points="70.1,-148.4 69.3,-162.4 56.4,-169.1 44.3,-161.8 45.0,-147.8 57.9,-141.0" fill="#00669c" stroke="#00669c"/>
<polygon points="83.7,-127.4 83.0,-141.6 70.1,-148.4 57.9,-141.0 58.6,-126.8 71.6,-120.0" fill="#00669c" stroke="#00669c"/>
<polygon points="97.4,-106.2 96.6,-120.5 83.7,-127.4 71.6,-120.0 72.3,-105.6 85.2,-98.7" fill="#00669c" stroke="#00669c"/>
<polygon points="111.0,-84.8 110.2,-99.3 97.4,-106.2 85.2,-98.7 86.0,-84.2 98.9,-77.2" fill="#00669c" stroke="#00669c"/>
<polygon points="124.5,-63.3 123.8,-77.9 111.0,-84.8 98.9,-77.2 99.6,-62.6 112.4,-55.7" fill="#00669c" stroke="#00669c"/>
<polygon points="137.9,-41.8 137.2,-56.4 124.5,-63.3 112.4,-55.7 113.1,-41.1 125.8,-34.1" fill="#00669c" stroke="#00669c"/>
<polygon points="151.1,-20.4 150.5,-34.9 137.9,-41.8 125.8,-34.1 126.5,-19.5 139.1,-12.6" fill="#00669c" stroke="#00669c"/>
<polygon points="164.1,1.0 163.6,-13.5 151.1,-20.4 139.1,-12.6 139.7,2.0 152.2,8.8" fill="#00669c" stroke="#00669c"/>
<polygon points="176.9,22.3 176.4,7.8 164.1,1.0 152.2,8.8 152.7,23.4 165.1,30.1" fill="#00669c" stroke="#00669c"/>
<polygon points="189.4,43.4 189.0,29.0 176.9,22.3 165.1,30.1 165.5,44.6 177.7,51.2" fill="#00669c" stroke="#00669c"/>
<polygon points="201.6,64.2 201.3,49.9 189.4,43.4 177.7,51.2 178.0,65.6 190.0,72.0" fill="#00669c" stroke="#00669c"/>
<polygon points="213.5,84.7 213.3,70.6 201.6,64.2 190.0,72.0 190.2,86.3 201.9,92.6" fill="#00669c" stroke="#00669c"/>
<polygon points="224.9,104.8 224.9,90.9 213.5,84.7 201.9,92.6 202.0,106.6 213.6,112.7" fill="#00669c" stroke="#00669c"/>
<polygon points="236.0,124.6 236.2,110.8 224.9,104.8 213.6,112.7 213.5,126.5 224.8,132.4" fill="#00679c" stroke="#00679c"/>
<polygon points="246.7,143.8 246.9,130.3 236.0,124.6 224.8,132.4 224.6,146.0 235.6,151.6" fill="#006ba0" stroke="#006ba0"/>
<polygon points="256.8,162.5 257.3,149.3 246.7,143.8 235.6,151.6 235.2,165.0 245.9,170.3" fill="#006fa3" stroke="#006fa3"/>
<polygon points="266.5,180.7 267.1,167.8 256.8,162.5 245.9,170.3 245.4,183.4 255.7,188.4" fill="#0074a6" stroke="#0074a6"/>
<polygon points="275.7,198.2 276.5,185.6 266.5,180.7 255.7,188.4 255.0,201.1 265.0,205.9" fill="#0079aa" stroke="#0079aa"/>
<polygon points="284.3,215.0 285.2,202.8 275.7,198.2 265.0,205.9 264.2,218.3 273.8,222.7" fill="#007dae" stroke="#007dae"/>
<polygon points="292.3,231.1 293.5,219.3 284.3,215.0 273.8,222.7 272.7,234.7 282.0,238.8" fill="#008dba" stroke="#008dba"/>
<polygon points="299.7,246.5 301.1,235.1 292.3,231.1 282.0,238.8 280.8,250.3 289.6,254.1" fill="#0094bf" stroke="#0094bf"/>
<polygon points="306.5,261.0 308.1,250.1 299.7,246.5 289.6,254.1 288.2,265.2 296.6,268.6" fill="#6180d2" stroke="#6180d2"/>
<polygon points="-70.4,-378.8 -70.2,-387.9 -81.0,-391.4 -92.1,-386.0 -92.5,-376.8 -81.6,-373.2" fill="#00b3d4" stroke="#00b3d4"/>
<polygon points="-59.4,-365.3 -59.3,-374.9 -70.4,-378.8 -81.6,-373.2 -81.9,-363.5 -70.7,-359.5" fill="#00b2d3" stroke="#00b2d3"/>
<polygon points="-24.0,-319.7 -24.3,-330.8 -36.1,-335.6 -47.7,-329.6 -47.5,-318.5 -35.6,-313.4" fill="#00a7cc" stroke="#00a7cc"/>
<polygon points="14.2,-267.5 13.5,-279.8 1.2,-285.5 -10.6,-279.0 -10.1,-266.7 2.3,-260.9" fill="#009ac3" stroke="#009ac3"/>
<polygon points="40.7,-229.7 39.9,-242.7 27.3,-248.9 15.4,-242.1 16.0,-229.1 28.7,-222.8" fill="#008fbb" stroke="#008fbb"/>
<polygon points="54.1,-210.1 53.3,-223.4 40.7,-229.7 28.7,-222.8 29.4,-209.5 42.1,-203.1" fill="#006da1" stroke="#006da1"/>
<polygon points="67.7,-190.0 66.9,-203.6 54.1,-210.1 42.1,-203.1 42.9,-189.5 55.7,-182.9" fill="#00a7cc" stroke="#00a7cc"/>
<polygon points="95.0,-148.9 94.1,-162.9 81.3,-169.6 69.3,-162.4 70.1,-148.4 83.0,-141.6" fill="#00669c" stroke="#00669c"/>
<polygon points="108.6,-127.9 107.8,-142.0 95.0,-148.9 83.0,-141.6 83.7,-127.4 96.6,-120.5" fill="#0077a9" stroke="#0077a9"/>
<polygon points="122.2,-106.7 121.4,-121.0 108.6,-127.9 96.6,-120.5 97.4,-106.2 110.2,-99.3" fill="#00669c" stroke="#00669c"/>
<polygon points="135.7,-85.4 134.9,-99.8 122.2,-106.7 110.2,-99.3 111.0,-84.8 123.8,-77.9" fill="#00669c" stroke="#00669c"/>
<polygon points="149.1,-64.0 148.3,-78.4 135.7,-85.4 123.8,-77.9 124.5,-63.3 137.2,-56.4" fill="#00669c" stroke="#00669c"/>
<polygon points="162.3,-42.6 161.6,-57.1 149.1,-64.0 137.2,-56.4 137.9,-41.8 150.5,-34.9" fill="#00669c" stroke="#00669c"/>
<polygon points="175.3,-21.2 174.7,-35.7 162.3,-42.6 150.5,-34.9 151.1,-20.4 163.6,-13.5" fill="#00669c" stroke="#00669c"/>
<polygon points="188.1,0.1 187.5,-14.4 175.3,-21.2 163.6,-13.5 164.1,1.0 176.4,7.8" fill="#00669c" stroke="#00669c"/>
<polygon points="200.6,21.2 200.2,6.8 188.1,0.1 176.4,7.8 176.9,22.3 189.0,29.0" fill="#00669c" stroke="#00669c"/>
<polygon points="212.8,42.1 212.5,27.8 200.6,21.2 189.0,29.0 189.4,43.4 201.3,49.9" fill="#00669c" stroke="#00669c"/>
<polygon points="224.7,62.8 224.5,48.6 212.8,42.1 201.3,49.9 201.6,64.2 213.3,70.6" fill="#00669c" stroke="#00669c"/>
<polygon points="236.2,83.1 236.1,69.1 224.7,62.8 213.3,70.6 213.5,84.7 224.9,90.9" fill="#008fbb" stroke="#008fbb"/>
<polygon points="247.3,103.0 247.3,89.2 236.2,83.1 224.9,90.9 224.9,104.8 236.2,110.8" fill="#0074a7" stroke="#0074a7"/>
<polygon points="257.9,122.5 258.1,108.9 247.3,103.0 236.2,110.8 236.0,124.6 246.9,130.3" fill="#006ba0" stroke="#006ba0"/>
<polygon points="268.1,141.5 268.5,128.1 257.9,122.5 246.9,130.3 246.7,143.8 257.3,149.3" fill="#007c52" stroke="#007c52"/>
<polygon points="277.8,159.9 278.3,146.9 268.1,141.5 257.3,149.3 256.8,162.5 267.1,167.8" fill="#5fb470" stroke="#5fb470"/>
<polygon points="286.9,177.8 287.7,165.1 277.8,159.9 267.1,167.8 266.5,180.7 276.5,185.6" fill="#0079aa" stroke="#0079aa"/>
<polygon points="295.6,195.0 296.5,182.6 286.9,177.8 276.5,185.6 275.7,198.2 285.2,202.8" fill="#586bbd" stroke="#586bbd"/>
<polygon points="303.6,211.6 304.7,199.5 295.6,195.0 285.2,202.8 284.3,215.0 293.5,219.3" fill="#00a7cc" stroke="#00a7cc"/>
<polygon points="311.0,227.4 312.3,215.7 303.6,211.6 293.5,219.3 292.3,231.1 301.1,235.1" fill="#6ea1f1" stroke="#6ea1f1"/>
<polygon points="317.8,242.4 319.3,231.2 311.0,227.4 301.1,235.1 299.7,246.5 308.1,250.1" fill="#607ed0" stroke="#607ed0"/>
<polygon points="-48.1,-380.4 -48.1,-389.5 -59.1,-393.2 -70.2,-387.9 -70.4,-378.8 -59.3,-374.9" fill="#00b3d5" stroke="#00b3d5"/>
<polygon points="25.3,-286.2 24.6,-298.1 12.3,-303.7 0.7,-297.5 1.2,-285.5 13.5,-279.8" fill="#00a7cc" stroke="#00a7cc"/>
<polygon points="65.2,-230.1 64.3,-243.1 51.7,-249.3 39.9,-242.7 40.7,-229.7 53.3,-223.4" fill="#0074a7" stroke="#0074a7"/>
<polygon points="78.7,-210.4 77.8,-223.7 65.2,-230.1 53.3,-223.4 54.1,-210.1 66.9,-203.6" fill="#009bc3" stroke="#009bc3"/>
<polygon points="106.0,-169.9 105.0,-183.7 92.3,-190.4 80.5,-183.4 81.3,-169.6 94.1,-162.9" fill="#00669c" stroke="#00669c"/>
<polygon points="119.6,-149.2 118.7,-163.1 106.0,-169.9 94.1,-162.9 95.0,-148.9 107.8,-142.0" fill="#0071a4" stroke="#0071a4"/>
<polygon points="133.2,-128.3 132.3,-142.3 119.6,-149.2 107.8,-142.0 108.6,-127.9 121.4,-121.0" fill="#00669c" stroke="#00669c"/>
<polygon points="146.7,-107.1 145.8,-121.3 133.2,-128.3 121.4,-121.0 122.2,-106.7 134.9,-99.8" fill="#00669c" stroke="#00669c"/>
<polygon points="160.1,-85.9 159.2,-100.2 146.7,-107.1 134.9,-99.8 135.7,-85.4 148.3,-78.4" fill="#00669c" stroke="#00669c"/>
<polygon points="173.3,-64.6 172.5,-78.9 160.1,-85.9 148.3,-78.4 149.1,-64.0 161.6,-57.1" fill="#00669c" stroke="#00669c"/>
<polygon points="186.3,-43.2 185.6,-57.6 173.3,-64.6 161.6,-57.1 162.3,-42.6 174.7,-35.7" fill="#00669c" stroke="#00669c"/>
<polygon points="199.1,-22.0 198.4,-36.4 186.3,-43.2 174.7,-35.7 175.3,-21.2 187.5,-14.4" fill="#00669c" stroke="#00669c"/>
<polygon points="211.6,-0.9 211.0,-15.2 199.1,-22.0 187.5,-14.4 188.1,0.1 200.2,6.8" fill="#00669c" stroke="#00669c"/>
<polygon points="223.8,20.1 223.3,5.8 211.6,-0.9 200.2,6.8 200.6,21.2 212.5,27.8" fill="#00669c" stroke="#00669c"/>
<polygon points="235.7,40.8 235.3,26.7 223.8,20.1 212.5,27.8 212.8,42.1 224.5,48.6" fill="#006ba0" stroke="#006ba0"/>
<polygon points="247.2,61.3 247.0,47.2 235.7,40.8 224.5,48.6 224.7,62.8 236.1,69.1" fill="#00669c" stroke="#00669c"/>
<polygon points="258.3,81.4 258.2,67.5 247.2,61.3 236.1,69.1 236.2,83.1 247.3,89.2" fill="#0088b6" stroke="#0088b6"/>
<polygon points="268.9,101.1 269.0,87.4 258.3,81.4 247.3,89.2 247.3,103.0 258.1,108.9" fill="#007850" stroke="#007850"/>
<polygon points="279.1,120.3 279.4,106.9 268.9,101.1 258.1,108.9 257.9,122.5 268.5,128.1" fill="#007c52" stroke="#007c52"/>
<polygon points="288.8,139.1 289.2,125.9 279.1,120.3 268.5,128.1 268.1,141.5 278.3,146.9" fill="#3da165" stroke="#3da165"/>
<polygon points="298.0,157.3 298.6,144.3 288.8,139.1 278.3,146.9 277.8,159.9 287.7,165.1" fill="#5b70c3" stroke="#5b70c3"/>
<polygon points="306.6,174.8 307.4,162.2 298.0,157.3 287.7,165.1 286.9,177.8 296.5,182.6" fill="#586abd" stroke="#586abd"/>
<polygon points="314.6,191.8 315.6,179.5 306.6,174.8 296.5,182.6 295.6,195.0 304.7,199.5" fill="#5a6ec1" stroke="#5a6ec1"/>
<polygon points="322.1,208.0 323.3,196.1 314.6,191.8 304.7,199.5 303.6,211.6 312.3,215.7" fill="#5c73c6" stroke="#5c73c6"/>
<polygon points="328.9,223.5 330.3,212.0 322.1,208.0 312.3,215.7 311.0,227.4 319.3,231.2" fill="#5f7cce" stroke="#5f7cce"/>
<polygon points="36.1,-304.2 35.3,-315.7 23.2,-321.1 11.7,-315.2 12.3,-303.7 24.6,-298.1" fill="#00accf" stroke="#00accf"/>
<polygon points="76.0,-249.6 75.0,-262.2 62.5,-268.3 50.9,-262.0 51.7,-249.3 64.3,-243.1" fill="#0083b2" stroke="#0083b2"/>
<polygon points="103.1,-210.6 102.1,-223.8 89.5,-230.3 77.8,-223.7 78.7,-210.4 91.4,-203.9" fill="#00a8cd" stroke="#00a8cd"/>
<polygon points="116.7,-190.5 115.7,-204.0 103.1,-210.6 91.4,-203.9 92.3,-190.4 105.0,-183.7" fill="#00669c" stroke="#00669c"/>
<polygon points="130.3,-170.1 129.3,-183.8 116.7,-190.5 105.0,-183.7 106.0,-169.9 118.7,-163.1" fill="#00669c" stroke="#00669c"/>
<polygon points="143.9,-149.4 142.9,-163.2 130.3,-170.1 118.7,-163.1 119.6,-149.2 132.3,-142.3" fill="#00669c" stroke="#00669c"/>
<polygon points="157.4,-128.5 156.4,-142.5 143.9,-149.4 132.3,-142.3 133.2,-128.3 145.8,-121.3" fill="#00669c" stroke="#00669c"/>
<polygon points="170.7,-107.4 169.8,-121.5 157.4,-128.5 145.8,-121.3 146.7,-107.1 159.2,-100.2" fill="#00b0d2" stroke="#00b0d2"/>
<polygon points="184.0,-86.3 183.1,-100.5 170.7,-107.4 159.2,-100.2 160.1,-85.9 172.5,-78.9" fill="#00669c" stroke="#00669c"/>
<polygon points="197.0,-65.1 196.1,-79.3 184.0,-86.3 172.5,-78.9 173.3,-64.6 185.6,-57.6" fill="#00669c" stroke="#00669c"/>
<polygon points="209.7,-43.9 209.0,-58.2 197.0,-65.1 185.6,-57.6 186.3,-43.2 198.4,-36.4" fill="#00669c" stroke="#00669c"/>
<polygon points="222.3,-22.8 221.6,-37.0 209.7,-43.9 198.4,-36.4 199.1,-22.0 211.0,-15.2" fill="#00669c" stroke="#00669c"/>
<polygon points="234.5,-1.8 233.9,-16.0 222.3,-22.8 211.0,-15.2 211.6,-0.9 223.3,5.8" fill="#00669c" stroke="#00669c"/>
<polygon points="246.4,19.0 245.9,4.8 234.5,-1.8 223.3,5.8 223.8,20.1 235.3,26.7" fill="#0077a9" stroke="#0077a9"/>
<polygon points="257.9,39.5 257.6,25.5 246.4,19.0 235.3,26.7 235.7,40.8 247.0,47.2" fill="#0093be" stroke="#0093be"/>
<polygon points="269.0,59.8 268.8,45.8 257.9,39.5 247.0,47.2 247.2,61.3 258.2,67.5" fill="#00679c" stroke="#00679c"/>
<polygon points="279.6,79.6 279.6,65.9 269.0,59.8 258.2,67.5 258.3,81.4 269.0,87.4" fill="#0081b0" stroke="#0081b0"/>
<polygon points="289.8,99.1 290.0,85.5 279.6,79.6 269.0,87.4 268.9,101.1 279.4,106.9" fill="#007c52" stroke="#007c52"/>
<polygon points="299.5,118.1 299.9,104.8 289.8,99.1 279.4,106.9 279.1,120.3 289.2,125.9" fill="#008c5a" stroke="#008c5a"/>
<polygon points="308.7,136.5 309.2,123.5 299.5,118.1 289.2,125.9 288.8,139.1 298.6,144.3" fill="#5fb470" stroke="#5fb470"/>
<polygon points="317.4,154.5 318.1,141.7 308.7,136.5 298.6,144.3 298.0,157.3 307.4,162.2" fill="#586abd" stroke="#586abd"/>
<polygon points="339.7,204.3 341.0,192.5 332.9,188.4 323.3,196.1 322.1,208.0 330.3,212.0" fill="#5e79cb" stroke="#5e79cb"/>
<polygon points="46.7,-321.4 45.8,-332.5 33.8,-337.8 22.5,-332.2 23.2,-321.1 35.3,-315.7" fill="#00aed1" stroke="#00aed1"/>
<polygon points="73.0,-286.7 72.0,-298.5 59.8,-304.4 48.4,-298.5 49.2,-286.6 61.6,-280.6" fill="#00b0d2" stroke="#00b0d2"/>
<polygon points="86.5,-268.4 85.4,-280.6 73.0,-286.7 61.6,-280.6 62.5,-268.3 75.0,-262.2" fill="#0095bf" stroke="#0095bf"/>
<polygon points="100.0,-249.6 98.9,-262.1 86.5,-268.4 75.0,-262.2 76.0,-249.6 88.5,-243.2" fill="#009cc4" stroke="#009cc4"/>
<polygon points="113.5,-230.3 112.4,-243.1 100.0,-249.6 88.5,-243.2 89.5,-230.3 102.1,-223.8" fill="#0096c0" stroke="#0096c0"/>
<polygon points="127.2,-210.6 126.0,-223.7 113.5,-230.3 102.1,-223.8 103.1,-210.6 115.7,-204.0" fill="#0076a8" stroke="#0076a8"/>
<polygon points="140.8,-190.5 139.6,-203.8 127.2,-210.6 115.7,-204.0 116.7,-190.5 129.3,-183.8" fill="#0081b0" stroke="#0081b0"/>
<polygon points="154.3,-170.1 153.2,-183.7 140.8,-190.5 129.3,-183.8 130.3,-170.1 142.9,-163.2" fill="#00b3d5" stroke="#00b3d5"/>
<polygon points="167.8,-149.4 166.7,-163.2 154.3,-170.1 142.9,-163.2 143.9,-149.4 156.4,-142.5" fill="#00669c" stroke="#00669c"/>
<polygon points="181.1,-128.6 180.1,-142.5 167.8,-149.4 156.4,-142.5 157.4,-128.5 169.8,-121.5" fill="#00669c" stroke="#00669c"/>
<polygon points="194.3,-107.6 193.3,-121.6 181.1,-128.6 169.8,-121.5 170.7,-107.4 183.1,-100.5" fill="#00669c" stroke="#00669c"/>
<polygon points="207.3,-86.6 206.4,-100.7 194.3,-107.6 183.1,-100.5 184.0,-86.3 196.1,-79.3" fill="#00669c" stroke="#00669c"/>
<polygon points="220.1,-65.5 219.3,-79.6 207.3,-86.6 196.1,-79.3 197.0,-65.1 209.0,-58.2" fill="#00669c" stroke="#00669c"/>
<polygon points="232.6,-44.4 231.9,-58.6 220.1,-65.5 209.0,-58.2 209.7,-43.9 221.6,-37.0" fill="#00669c" stroke="#00669c"/>
<polygon points="244.8,-23.5 244.2,-37.6 232.6,-44.4 221.6,-37.0 222.3,-22.8 233.9,-16.0" fill="#0070a4" stroke="#0070a4"/>
<polygon points="268.2,17.9 267.8,3.9 256.7,-2.7 245.9,4.8 246.4,19.0 257.6,25.5" fill="#00a6cb" stroke="#00a6cb"/>
<polygon points="279.4,38.2 279.1,24.3 268.2,17.9 257.6,25.5 257.9,39.5 268.8,45.8" fill="#00744e" stroke="#00744e"/>
<polygon points="290.0,58.2 289.9,44.4 279.4,38.2 268.8,45.8 269.0,59.8 279.6,65.9" fill="#007850" stroke="#007850"/>
<polygon points="300.2,77.8 300.3,64.2 290.0,58.2 279.6,65.9 279.6,79.6 290.0,85.5" fill="#007b52" stroke="#007b52"/>
<polygon points="310.0,97.0 310.2,83.6 300.2,77.8 290.0,85.5 289.8,99.1 299.9,104.8" fill="#399f64" stroke="#399f64"/>
<polygon points="319.2,115.7 319.6,102.6 310.0,97.0 299.9,104.8 299.5,118.1 309.2,123.5" fill="#5665b8" stroke="#5665b8"/>
<polygon points="327.8,133.9 328.4,121.0 319.2,115.7 309.2,123.5 308.7,136.5 318.1,141.7" fill="#586abd" stroke="#586abd"/>
<polygon points="335.9,151.5 336.7,138.9 327.8,133.9 318.1,141.7 317.4,154.5 326.3,159.3" fill="#668ddf" stroke="#668ddf"/>
<polygon points="343.3,168.5 344.3,156.2 335.9,151.5 326.3,159.3 325.4,171.7 334.0,176.3" fill="#607ccf" stroke="#607ccf"/>
<polygon points="350.2,184.8 351.4,172.9 343.3,168.5 334.0,176.3 332.9,188.4 341.0,192.5" fill="#5e78cb" stroke="#5e78cb"/>
<polygon points="56.9,-337.9 56.0,-348.5 44.1,-353.7 33.0,-348.4 33.8,-337.8 45.8,-332.5" fill="#00aed1" stroke="#00aed1"/>
<polygon points="96.6,-286.5 95.5,-298.3 83.3,-304.3 72.0,-298.5 73.0,-286.7 85.4,-280.6" fill="#009cc4" stroke="#009cc4"/>
<polygon points="137.3,-230.0 136.0,-242.8 123.7,-249.3 112.4,-243.1 113.5,-230.3 126.0,-223.7" fill="#009cc4" stroke="#009cc4"/>
<polygon points="150.8,-210.3 149.6,-223.4 137.3,-230.0 126.0,-223.7 127.2,-210.6 139.6,-203.8" fill="#00b4d5" stroke="#00b4d5"/>
<polygon points="164.4,-190.3 163.2,-203.5 150.8,-210.3 139.6,-203.8 140.8,-190.5 153.2,-183.7" fill="#0082b2" stroke="#0082b2"/>
<polygon points="177.8,-169.9 176.7,-183.4 164.4,-190.3 153.2,-183.7 154.3,-170.1 166.7,-163.2" fill="#00669c" stroke="#00669c"/>
<polygon points="191.2,-149.3 190.0,-163.0 177.8,-169.9 166.7,-163.2 167.8,-149.4 180.1,-142.5" fill="#006ea2" stroke="#006ea2"/>
<polygon points="204.4,-128.6 203.3,-142.4 191.2,-149.3 180.1,-142.5 181.1,-128.6 193.3,-121.6" fill="#006ca1" stroke="#006ca1"/>
<polygon points="217.4,-107.7 216.3,-121.6 204.4,-128.6 193.3,-121.6 194.3,-107.6 206.4,-100.7" fill="#00669c" stroke="#00669c"/>
<polygon points="230.2,-86.8 229.2,-100.8 217.4,-107.7 206.4,-100.7 207.3,-86.6 219.3,-79.6" fill="#00669c" stroke="#00669c"/>
<polygon points="242.7,-65.8 241.8,-79.9 230.2,-86.8 219.3,-79.6 220.1,-65.5 231.9,-58.6" fill="#00669c" stroke="#00669c"/>
<polygon points="254.9,-45.0 254.1,-59.0 242.7,-65.8 231.9,-58.6 232.6,-44.4 244.2,-37.6" fill="#0075a7" stroke="#0075a7"/>
<polygon points="266.8,-24.2 266.1,-38.2 254.9,-45.0 244.2,-37.6 244.8,-23.5 256.2,-16.8" fill="#008bb8" stroke="#008bb8"/>
<polygon points="289.4,16.8 289.0,2.9 278.3,-3.6 267.8,3.9 268.2,17.9 279.1,24.3" fill="#1a935e" stroke="#1a935e"/>
<polygon points="300.1,36.9 299.9,23.1 289.4,16.8 279.1,24.3 279.4,38.2 289.9,44.4" fill="#007850" stroke="#007850"/>
<polygon points="310.3,56.6 310.2,43.0 300.1,36.9 289.9,44.4 290.0,58.2 300.3,64.2" fill="#007b52" stroke="#007b52"/>
<polygon points="320.0,76.0 320.1,62.6 310.3,56.6 300.3,64.2 300.2,77.8 310.2,83.6" fill="#007f54" stroke="#007f54"/>
<polygon points="329.3,94.9 329.5,81.7 320.0,76.0 310.2,83.6 310.0,97.0 319.6,102.6" fill="#6281d4" stroke="#6281d4"/>
<polygon points="337.9,113.3 338.4,100.4 329.3,94.9 319.6,102.6 319.2,115.7 328.4,121.0" fill="#586abd" stroke="#586abd"/>
<polygon points="346.0,131.2 346.7,118.5 337.9,113.3 328.4,121.0 327.8,133.9 336.7,138.9" fill="#5a6ec1" stroke="#5a6ec1"/>
<polygon points="353.5,148.5 354.3,136.1 346.0,131.2 336.7,138.9 335.9,151.5 344.3,156.2" fill="#5c73c6" stroke="#5c73c6"/>
<polygon points="360.3,165.2 361.4,153.1 353.5,148.5 344.3,156.2 343.3,168.5 351.4,172.9" fill="#5e78cb" stroke="#5e78cb"/>
<polygon points="66.9,-353.5 65.8,-363.6 54.0,-368.7 43.2,-363.8 44.1,-353.7 56.0,-348.5" fill="#00b0d2" stroke="#00b0d2"/>
<polygon points="119.9,-286.0 118.6,-297.8 106.5,-303.9 95.5,-298.3 96.6,-286.5 108.9,-280.3" fill="#00a0c7" stroke="#00a0c7"/>
<polygon points="133.5,-267.7 132.1,-279.8 119.9,-286.0 108.9,-280.3 110.1,-268.2 122.5,-261.8" fill="#0095bf" stroke="#0095bf"/>
<polygon points="147.0,-248.8 145.7,-261.2 133.5,-267.7 122.5,-261.8 123.7,-249.3 136.0,-242.8" fill="#0087b5" stroke="#0087b5"/>
<polygon points="160.6,-229.5 159.2,-242.2 147.0,-248.8 136.0,-242.8 137.3,-230.0 149.6,-223.4" fill="#007faf" stroke="#007faf"/>
<polygon points="174.1,-209.9 172.8,-222.8 160.6,-229.5 149.6,-223.4 150.8,-210.3 163.2,-203.5" fill="#0076a8" stroke="#0076a8"/>
<polygon points="187.6,-189.9 186.2,-203.0 174.1,-209.9 163.2,-203.5 164.4,-190.3 176.7,-183.4" fill="#00669c" stroke="#00669c"/>
<polygon points="200.9,-169.6 199.6,-183.0 187.6,-189.9 176.7,-183.4 177.8,-169.9 190.0,-163.0" fill="#00669c" stroke="#00669c"/>
<polygon points="214.1,-149.1 212.8,-162.6 200.9,-169.6 190.0,-163.0 191.2,-149.3 203.3,-142.4" fill="#00669c" stroke="#00669c"/>
<polygon points="227.1,-128.4 225.9,-142.1 214.1,-149.1 203.3,-142.4 204.4,-128.6 216.3,-121.6" fill="#00669c" stroke="#00669c"/>
<polygon points="239.8,-107.7 238.7,-121.5 227.1,-128.4 216.3,-121.6 217.4,-107.7 229.2,-100.8" fill="#00669c" stroke="#00669c"/>
<polygon points="252.3,-86.9 251.3,-100.8 239.8,-107.7 229.2,-100.8 230.2,-86.8 241.8,-79.9" fill="#00669c" stroke="#00669c"/>
<polygon points="264.6,-66.1 263.6,-80.0 252.3,-86.9 241.8,-79.9 242.7,-65.8 254.1,-59.0" fill="#00669c" stroke="#00669c"/>
<polygon points="276.4,-45.4 275.6,-59.3 264.6,-66.1 254.1,-59.0 254.9,-45.0 266.1,-38.2" fill="#00669c" stroke="#00669c"/>
<polygon points="288.0,-24.8 287.3,-38.7 276.4,-45.4 266.1,-38.2 266.8,-24.2 277.8,-17.5" fill="#00669c" stroke="#00669c"/>
<polygon points="299.1,-4.5 298.6,-18.3 288.0,-24.8 277.8,-17.5 278.3,-3.6 289.0,2.9" fill="#12915c" stroke="#12915c"/>
<polygon points="309.8,15.7 309.4,2.0 299.1,-4.5 289.0,2.9 289.4,16.8 299.9,23.1" fill="#008d5b" stroke="#008d5b"/>
<polygon points="320.0,35.5 319.8,21.9 309.8,15.7 299.9,23.1 300.1,36.9 310.2,43.0" fill="#007b51" stroke="#007b51"/>
<polygon points="329.8,55.0 329.7,41.6 320.0,35.5 310.2,43.0 310.3,56.6 320.1,62.6" fill="#007f54" stroke="#007f54"/>
<polygon points="339.0,74.1 339.1,60.9 329.8,55.0 320.1,62.6 320.0,76.0 329.5,81.7" fill="#596bbe" stroke="#596bbe"/>
<polygon points="347.6,92.7 348.0,79.7 339.0,74.1 329.5,81.7 329.3,94.9 338.4,100.4" fill="#586abc" stroke="#586abc"/>
<polygon points="355.7,110.9 356.3,98.1 347.6,92.7 338.4,100.4 337.9,113.3 346.7,118.5" fill="#5c75c7" stroke="#5c75c7"/>
<polygon points="363.2,128.4 364.0,115.9 355.7,110.9 346.7,118.5 346.0,131.2 354.3,136.1" fill="#6b98e9" stroke="#6b98e9"/>
<polygon points="370.1,145.4 371.1,133.2 363.2,128.4 354.3,136.1 353.5,148.5 361.4,153.1" fill="#5e78ca" stroke="#5e78ca"/>
<polygon points="63.6,-382.8 62.5,-391.8 51.1,-396.5 40.5,-392.1 41.4,-383.0 53.0,-378.3" fill="#00b6d6" stroke="#00b6d6"/>
<polygon points="76.4,-368.3 75.2,-377.9 63.6,-382.8 53.0,-378.3 54.0,-368.7 65.8,-363.6" fill="#00b3d4" stroke="#00b3d4"/>
<polygon points="183.5,-228.9 182.0,-241.4 169.9,-248.1 159.2,-242.2 160.6,-229.5 172.8,-222.8" fill="#009ec6" stroke="#009ec6"/>
<polygon points="196.9,-209.2 195.4,-222.1 183.5,-228.9 172.8,-222.8 174.1,-209.9 186.2,-203.0" fill="#00669c" stroke="#00669c"/>
<polygon points="210.2,-189.3 208.8,-202.4 196.9,-209.2 186.2,-203.0 187.6,-189.9 199.6,-183.0" fill="#00734d" stroke="#00734d"/>
<polygon points="223.4,-169.1 222.0,-182.4 210.2,-189.3 199.6,-183.0 200.9,-169.6 212.8,-162.6" fill="#00734d" stroke="#00734d"/>
<polygon points="236.3,-148.7 235.0,-162.1 223.4,-169.1 212.8,-162.6 214.1,-149.1 225.9,-142.1" fill="#00689d" stroke="#00689d"/>
<polygon points="249.1,-128.2 247.9,-141.7 236.3,-148.7 225.9,-142.1 227.1,-128.4 238.7,-121.5" fill="#0088b5" stroke="#0088b5"/>
<polygon points="261.6,-107.6 260.5,-121.2 249.1,-128.2 238.7,-121.5 239.8,-107.7 251.3,-100.8" fill="#0089b7" stroke="#0089b7"/>
<polygon points="273.8,-86.9 272.8,-100.6 261.6,-107.6 251.3,-100.8 252.3,-86.9 263.6,-80.0" fill="#00669c" stroke="#00669c"/>
<polygon points="285.7,-66.3 284.8,-80.1 273.8,-86.9 263.6,-80.0 264.6,-66.1 275.6,-59.3" fill="#00669c" stroke="#00669c"/>
<polygon points="297.2,-45.8 296.4,-59.6 285.7,-66.3 275.6,-59.3 276.4,-45.4 287.3,-38.7" fill="#00669c" stroke="#00669c"/>
<polygon points="308.4,-25.5 307.7,-39.2 297.2,-45.8 287.3,-38.7 288.0,-24.8 298.6,-18.3" fill="#00734d" stroke="#00734d"/>
<polygon points="319.1,-5.3 318.5,-18.9 308.4,-25.5 298.6,-18.3 299.1,-4.5 309.4,2.0" fill="#00774f" stroke="#00774f"/>
<polygon points="329.3,14.6 328.9,1.1 319.1,-5.3 309.4,2.0 309.8,15.7 319.8,21.9" fill="#007b51" stroke="#007b51"/>
<polygon points="339.1,34.2 338.9,20.8 329.3,14.6 319.8,21.9 320.0,35.5 329.7,41.6" fill="#5460b2" stroke="#5460b2"/>
<polygon points="348.3,53.4 348.3,40.1 339.1,34.2 329.7,41.6 329.8,55.0 339.1,60.9" fill="#5664b7" stroke="#5664b7"/>
<polygon points="357.0,72.2 357.2,59.1 348.3,53.4 339.1,60.9 339.0,74.1 348.0,79.7" fill="#5869bc" stroke="#5869bc"/>
<polygon points="365.1,90.5 365.5,77.7 357.0,72.2 348.0,79.7 347.6,92.7 356.3,98.1" fill="#5b70c3" stroke="#5b70c3"/>
<polygon points="372.6,108.3 373.2,95.7 365.1,90.5 356.3,98.1 355.7,110.9 364.0,115.9" fill="#6487d9" stroke="#6487d9"/>
<polygon points="379.5,125.6 380.3,113.2 372.6,108.3 364.0,115.9 363.2,128.4 371.1,133.2" fill="#5e78ca" stroke="#5e78ca"/>
<polygon points="85.6,-382.1 84.3,-391.2 72.8,-395.9 62.5,-391.8 63.6,-382.8 75.2,-377.9" fill="#68ba73" stroke="#68ba73"/>
<polygon points="192.4,-247.2 190.8,-259.4 178.9,-266.0 168.5,-260.4 169.9,-248.1 182.0,-241.4" fill="#00aed1" stroke="#00aed1"/>
<polygon points="205.8,-227.9 204.2,-240.4 192.4,-247.2 182.0,-241.4 183.5,-228.9 195.4,-222.1" fill="#00699e" stroke="#00699e"/>
<polygon points="219.1,-208.4 217.5,-221.1 205.8,-227.9 195.4,-222.1 196.9,-209.2 208.8,-202.4" fill="#008895" stroke="#008895"/>
<polygon points="232.2,-188.5 230.7,-201.5 219.1,-208.4 208.8,-202.4 210.2,-189.3 222.0,-182.4" fill="#00734d" stroke="#00734d"/>
<polygon points="245.2,-168.4 243.8,-181.6 232.2,-188.5 222.0,-182.4 223.4,-169.1 235.0,-162.1" fill="#0088b5" stroke="#0088b5"/>
<polygon points="258.0,-148.2 256.6,-161.4 245.2,-168.4 235.0,-162.1 236.3,-148.7 247.9,-141.7" fill="#009ec6" stroke="#009ec6"/>
<polygon points="270.5,-127.8 269.2,-141.2 258.0,-148.2 247.9,-141.7 249.1,-128.2 260.5,-121.2" fill="#00669c" stroke="#00669c"/>
<polygon points="282.7,-107.3 281.5,-120.8 270.5,-127.8 260.5,-121.2 261.6,-107.6 272.8,-100.6" fill="#00669c" stroke="#00669c"/>
<polygon points="294.5,-86.9 293.5,-100.4 282.7,-107.3 272.8,-100.6 273.8,-86.9 284.8,-80.1" fill="#0079ab" stroke="#0079ab"/>
<polygon points="306.1,-66.5 305.1,-80.0 294.5,-86.9 284.8,-80.1 285.7,-66.3 296.4,-59.6" fill="#00669c" stroke="#00669c"/>
<polygon points="317.2,-46.2 316.4,-59.7 306.1,-66.5 296.4,-59.6 297.2,-45.8 307.7,-39.2" fill="#00744e" stroke="#00744e"/>
<polygon points="327.9,-26.0 327.2,-39.6 317.2,-46.2 307.7,-39.2 308.4,-25.5 318.5,-18.9" fill="#00774f" stroke="#00774f"/>
<polygon points="338.2,-6.1 337.7,-19.6 327.9,-26.0 318.5,-18.9 319.1,-5.3 328.9,1.1" fill="#007a51" stroke="#007a51"/>
<polygon points="347.9,13.5 347.6,0.2 338.2,-6.1 328.9,1.1 329.3,14.6 338.9,20.8" fill="#008154" stroke="#008154"/>
<polygon points="357.2,32.8 357.0,19.6 347.9,13.5 338.9,20.8 339.1,34.2 348.3,40.1" fill="#6283d5" stroke="#6283d5"/>
<polygon points="365.9,51.7 365.9,38.7 357.2,32.8 348.3,40.1 348.3,53.4 357.2,59.1" fill="#5869bb" stroke="#5869bb"/>
<polygon points="374.0,70.2 374.2,57.4 365.9,51.7 357.2,59.1 357.0,72.2 365.5,77.7" fill="#5a6ec0" stroke="#5a6ec0"/>
<polygon points="381.5,88.2 382.0,75.6 374.0,70.2 365.5,77.7 365.1,90.5 373.2,95.7" fill="#5c73c5" stroke="#5c73c5"/>
<polygon points="388.4,105.7 389.1,93.3 381.5,88.2 373.2,95.7 372.6,108.3 380.3,113.2" fill="#5e77ca" stroke="#5e77ca"/>
<polygon points="107.3,-381.1 105.8,-390.1 94.3,-395.0 84.3,-391.2 85.6,-382.1 97.2,-377.1" fill="#61b670" stroke="#61b670"/>
<polygon points="120.4,-366.5 118.8,-375.9 107.3,-381.1 97.2,-377.1 98.6,-367.6 110.2,-362.2" fill="#5eb46f" stroke="#5eb46f"/>
<polygon points="147.0,-335.0 145.3,-345.3 133.6,-351.1 123.5,-346.6 125.0,-336.2 136.8,-330.3" fill="#00add0" stroke="#00add0"/>
<polygon points="160.5,-318.3 158.7,-329.0 147.0,-335.0 136.8,-330.3 138.4,-319.5 150.3,-313.4" fill="#00acd0" stroke="#00acd0"/>
<polygon points="173.9,-300.9 172.2,-312.1 160.5,-318.3 150.3,-313.4 151.9,-302.2 163.8,-295.9" fill="#00a9cd" stroke="#00a9cd"/>
<polygon points="187.4,-283.1 185.7,-294.6 173.9,-300.9 163.8,-295.9 165.4,-284.3 177.3,-277.9" fill="#009fc6" stroke="#009fc6"/>
<polygon points="200.9,-264.7 199.1,-276.5 187.4,-283.1 177.3,-277.9 178.9,-266.0 190.8,-259.4" fill="#0088b6" stroke="#0088b6"/>
<polygon points="214.3,-246.0 212.5,-258.1 200.9,-264.7 190.8,-259.4 192.4,-247.2 204.2,-240.4" fill="#007dad" stroke="#007dad"/>
<polygon points="227.5,-226.8 225.8,-239.2 214.3,-246.0 204.2,-240.4 205.8,-227.9 217.5,-221.1" fill="#00a9a9" stroke="#00a9a9"/>
<polygon points="240.7,-207.3 239.0,-219.9 227.5,-226.8 217.5,-221.1 219.1,-208.4 230.7,-201.5" fill="#008392" stroke="#008392"/>
<polygon points="253.6,-187.6 252.0,-200.4 240.7,-207.3 230.7,-201.5 232.2,-188.5 243.8,-181.6" fill="#00734d" stroke="#00734d"/>
<polygon points="266.4,-167.6 264.8,-180.6 253.6,-187.6 243.8,-181.6 245.2,-168.4 256.6,-161.4" fill="#008fbb" stroke="#008fbb"/>
<polygon points="278.9,-147.5 277.4,-160.6 266.4,-167.6 256.6,-161.4 258.0,-148.2 269.2,-141.2" fill="#007bac" stroke="#007bac"/>
<polygon points="291.1,-127.2 289.7,-140.5 278.9,-147.5 269.2,-141.2 270.5,-127.8 281.5,-120.8" fill="#00669c" stroke="#00669c"/>
<polygon points="302.9,-107.0 301.7,-120.3 291.1,-127.2 281.5,-120.8 282.7,-107.3 293.5,-100.4" fill="#00669c" stroke="#00669c"/>
<polygon points="314.5,-86.7 313.4,-100.1 302.9,-107.0 293.5,-100.4 294.5,-86.9 305.1,-80.0" fill="#00669c" stroke="#00669c"/>
<polygon points="325.6,-66.5 324.6,-79.9 314.5,-86.7 305.1,-80.0 306.1,-66.5 316.4,-59.7" fill="#00669c" stroke="#00669c"/>
<polygon points="336.3,-46.4 335.5,-59.8 325.6,-66.5 316.4,-59.7 317.2,-46.2 327.2,-39.6" fill="#00774f" stroke="#00774f"/>
<polygon points="346.6,-26.6 345.9,-39.9 336.3,-46.4 327.2,-39.6 327.9,-26.0 337.7,-19.6" fill="#007a51" stroke="#007a51"/>
<polygon points="356.3,-6.9 355.8,-20.2 346.6,-26.6 337.7,-19.6 338.2,-6.1 347.6,0.2" fill="#545fb2" stroke="#545fb2"/>
<polygon points="365.6,12.5 365.3,-0.7 356.3,-6.9 347.6,0.2 347.9,13.5 357.0,19.6" fill="#668dde" stroke="#668dde"/>
<polygon points="374.3,31.5 374.2,18.4 365.6,12.5 357.0,19.6 357.2,32.8 365.9,38.7" fill="#5768bb" stroke="#5768bb"/>
<polygon points="382.5,50.1 382.5,37.2 374.3,31.5 365.9,38.7 365.9,51.7 374.2,57.4" fill="#596dc0" stroke="#596dc0"/>
<polygon points="390.0,68.3 390.3,55.6 382.5,50.1 374.2,57.4 374.0,70.2 382.0,75.6" fill="#5b72c5" stroke="#5b72c5"/>
<polygon points="397.0,85.9 397.4,73.5 390.0,68.3 382.0,75.6 381.5,88.2 389.1,93.3" fill="#5d77ca" stroke="#5d77ca"/>
<polygon points="141.8,-365.0 140.1,-374.4 128.6,-379.8 118.8,-375.9 120.4,-366.5 132.0,-361.0" fill="#4ca96a" stroke="#4ca96a"/>
<polygon points="155.2,-349.6 153.3,-359.4 141.8,-365.0 132.0,-361.0 133.6,-351.1 145.3,-345.3" fill="#48a768" stroke="#48a768"/>
<polygon points="195.5,-299.4 193.6,-310.4 182.0,-316.7 172.2,-312.1 173.9,-300.9 185.7,-294.6" fill="#00b4d5" stroke="#00b4d5"/>
<polygon points="208.9,-281.6 207.0,-292.9 195.5,-299.4 185.7,-294.6 187.4,-283.1 199.1,-276.5" fill="#00a6cb" stroke="#00a6cb"/>
<polygon points="222.3,-263.2 220.4,-274.9 208.9,-281.6 199.1,-276.5 200.9,-264.7 212.5,-258.1" fill="#0083b2" stroke="#0083b2"/>
<polygon points="248.6,-225.4 246.8,-237.7 235.5,-244.5 225.8,-239.2 227.5,-226.8 239.0,-219.9" fill="#007e8e" stroke="#007e8e"/>
<polygon points="261.6,-206.1 259.8,-218.5 248.6,-225.4 239.0,-219.9 240.7,-207.3 252.0,-200.4" fill="#007689" stroke="#007689"/>
<polygon points="274.3,-186.4 272.6,-199.1 261.6,-206.1 252.0,-200.4 253.6,-187.6 264.8,-180.6" fill="#00734d" stroke="#00734d"/>
<polygon points="286.8,-166.6 285.2,-179.4 274.3,-186.4 264.8,-180.6 266.4,-167.6 277.4,-160.6" fill="#00669c" stroke="#00669c"/>
<polygon points="299.0,-146.6 297.5,-159.6 286.8,-166.6 277.4,-160.6 278.9,-147.5 289.7,-140.5" fill="#00669c" stroke="#00669c"/>
<polygon points="310.8,-126.6 309.5,-139.6 299.0,-146.6 289.7,-140.5 291.1,-127.2 301.7,-120.3" fill="#00669c" stroke="#00669c"/>
<polygon points="322.4,-106.5 321.1,-119.6 310.8,-126.6 301.7,-120.3 302.9,-107.0 313.4,-100.1" fill="#00669c" stroke="#00669c"/>
<polygon points="333.5,-86.4 332.4,-99.6 322.4,-106.5 313.4,-100.1 314.5,-86.7 324.6,-79.9" fill="#00669c" stroke="#00669c"/>
<polygon points="344.2,-66.5 343.2,-79.7 333.5,-86.4 324.6,-79.9 325.6,-66.5 335.5,-59.8" fill="#00764f" stroke="#00764f"/>
<polygon points="354.5,-46.7 353.7,-59.8 344.2,-66.5 335.5,-59.8 336.3,-46.4 345.9,-39.9" fill="#007a51" stroke="#007a51"/>
<polygon points="364.3,-27.0 363.6,-40.2 354.5,-46.7 345.9,-39.9 346.6,-26.6 355.8,-20.2" fill="#007e53" stroke="#007e53"/>
<polygon points="373.6,-7.7 373.1,-20.7 364.3,-27.0 355.8,-20.2 356.3,-6.9 365.3,-0.7" fill="#5563b6" stroke="#5563b6"/>
<polygon points="382.3,11.4 382.0,-1.5 373.6,-7.7 365.3,-0.7 365.6,12.5 374.2,18.4" fill="#5768bb" stroke="#5768bb"/>
<polygon points="390.5,30.1 390.3,17.3 382.3,11.4 374.2,18.4 374.3,31.5 382.5,37.2" fill="#596cbf" stroke="#596cbf"/>
<polygon points="398.0,48.4 398.1,35.8 390.5,30.1 382.5,37.2 382.5,50.1 390.3,55.6" fill="#5b71c4" stroke="#5b71c4"/>
<polygon points="162.9,-363.2 160.9,-372.5 149.6,-378.0 140.1,-374.4 141.8,-365.0 153.3,-359.4" fill="#4eaa6a" stroke="#4eaa6a"/>
<polygon points="176.2,-347.7 174.2,-357.4 162.9,-363.2 153.3,-359.4 155.2,-349.6 166.7,-343.7" fill="#45a567" stroke="#45a567"/>
<polygon points="189.7,-331.6 187.6,-341.7 176.2,-347.7 166.7,-343.7 168.6,-333.4 180.1,-327.3" fill="#41a466" stroke="#41a466"/>
<polygon points="229.8,-279.7 227.8,-291.0 216.5,-297.5 207.0,-292.9 208.9,-281.6 220.4,-274.9" fill="#0088b5" stroke="#0088b5"/>
<polygon points="243.0,-261.5 241.0,-273.1 229.8,-279.7 220.4,-274.9 222.3,-263.2 233.7,-256.5" fill="#00a9a9" stroke="#00a9a9"/>
<polygon points="269.0,-223.9 267.1,-236.0 256.1,-242.9 246.8,-237.7 248.6,-225.4 259.8,-218.5" fill="#00a5a7" stroke="#00a5a7"/>
<polygon points="281.7,-204.6 279.9,-216.9 269.0,-223.9 259.8,-218.5 261.6,-206.1 272.6,-199.1" fill="#006f85" stroke="#006f85"/>
<polygon points="294.2,-185.1 292.4,-197.6 281.7,-204.6 272.6,-199.1 274.3,-186.4 285.2,-179.4" fill="#00734d" stroke="#00734d"/>
<polygon points="306.4,-165.4 304.7,-178.1 294.2,-185.1 285.2,-179.4 286.8,-166.6 297.5,-159.6" fill="#00669c" stroke="#00669c"/>
<polygon points="318.3,-145.6 316.7,-158.4 306.4,-165.4 297.5,-159.6 299.0,-146.6 309.5,-139.6" fill="#048e5b" stroke="#048e5b"/>
<polygon points="329.8,-125.8 328.3,-138.7 318.3,-145.6 309.5,-139.6 310.8,-126.6 321.1,-119.6" fill="#007950" stroke="#007950"/>
<polygon points="340.9,-105.9 339.6,-118.9 329.8,-125.8 321.1,-119.6 322.4,-106.5 332.4,-99.6" fill="#00669c" stroke="#00669c"/>
<polygon points="351.6,-86.1 350.5,-99.1 340.9,-105.9 332.4,-99.6 333.5,-86.4 343.2,-79.7" fill="#00764e" stroke="#00764e"/>
<polygon points="361.9,-66.4 360.9,-79.4 351.6,-86.1 343.2,-79.7 344.2,-66.5 353.7,-59.8" fill="#007950" stroke="#007950"/>
<polygon points="371.7,-46.8 370.9,-59.8 361.9,-66.4 353.7,-59.8 354.5,-46.7 363.6,-40.2" fill="#535eb0" stroke="#535eb0"/>
<polygon points="381.0,-27.5 380.3,-40.4 371.7,-46.8 363.6,-40.2 364.3,-27.0 373.1,-20.7" fill="#5562b5" stroke="#5562b5"/>
<polygon points="389.7,-8.4 389.3,-21.2 381.0,-27.5 373.1,-20.7 373.6,-7.7 382.0,-1.5" fill="#5767ba" stroke="#5767ba"/>
<polygon points="397.9,10.4 397.6,-2.4 389.7,-8.4 382.0,-1.5 382.3,11.4 390.3,17.3" fill="#596cbf" stroke="#596cbf"/>
<polygon points="405.5,28.8 405.4,16.2 397.9,10.4 390.3,17.3 390.5,30.1 398.1,35.8" fill="#5b70c3" stroke="#5b70c3"/>
<polygon points="196.8,-345.5 194.6,-355.2 183.4,-361.1 174.2,-357.4 176.2,-347.7 187.6,-341.7" fill="#389f64" stroke="#389f64"/>
<polygon points="210.2,-329.4 207.9,-339.4 196.8,-345.5 187.6,-341.7 189.7,-331.6 201.0,-325.4" fill="#349d63" stroke="#349d63"/>
<polygon points="223.5,-312.7 221.3,-323.1 210.2,-329.4 201.0,-325.4 203.1,-314.8 214.4,-308.4" fill="#23965f" stroke="#23965f"/>
<polygon points="236.8,-295.4 234.6,-306.2 223.5,-312.7 214.4,-308.4 216.5,-297.5 227.8,-291.0" fill="#008fbb" stroke="#008fbb"/>
<polygon points="250.0,-277.7 247.8,-288.8 236.8,-295.4 227.8,-291.0 229.8,-279.7 241.0,-273.1" fill="#399f64" stroke="#399f64"/>
<polygon points="263.1,-259.5 260.9,-270.9 250.0,-277.7 241.0,-273.1 243.0,-261.5 254.1,-254.7" fill="#008995" stroke="#008995"/>
<polygon points="288.7,-222.1 286.6,-234.0 276.0,-241.0 267.1,-236.0 269.0,-223.9 279.9,-216.9" fill="#008c97" stroke="#008c97"/>
<polygon points="301.1,-203.0 299.2,-215.1 288.7,-222.1 279.9,-216.9 281.7,-204.6 292.4,-197.6" fill="#006f85" stroke="#006f85"/>
<polygon points="313.3,-183.6 311.4,-195.9 301.1,-203.0 292.4,-197.6 294.2,-185.1 304.7,-178.1" fill="#00734d" stroke="#00734d"/>
<polygon points="325.1,-164.1 323.4,-176.6 313.3,-183.6 304.7,-178.1 306.4,-165.4 316.7,-158.4" fill="#00734d" stroke="#00734d"/>
<polygon points="336.7,-144.5 335.0,-157.1 325.1,-164.1 316.7,-158.4 318.3,-145.6 328.3,-138.7" fill="#00734d" stroke="#00734d"/>
<polygon points="347.8,-124.8 346.3,-137.6 336.7,-144.5 328.3,-138.7 329.8,-125.8 339.6,-118.9" fill="#00734d" stroke="#00734d"/>
<polygon points="358.5,-105.2 357.2,-118.0 347.8,-124.8 339.6,-118.9 340.9,-105.9 350.5,-99.1" fill="#00754e" stroke="#00754e"/>
<polygon points="368.8,-85.6 367.6,-98.4 358.5,-105.2 350.5,-99.1 351.6,-86.1 360.9,-79.4" fill="#007950" stroke="#007950"/>
<polygon points="378.6,-66.2 377.6,-79.0 368.8,-85.6 360.9,-79.4 361.9,-66.4 370.9,-59.8" fill="#007d52" stroke="#007d52"/>
<polygon points="387.9,-46.9 387.0,-59.7 378.6,-66.2 370.9,-59.8 371.7,-46.8 380.3,-40.4" fill="#5561b4" stroke="#5561b4"/>
<polygon points="396.7,-27.8 396.0,-40.6 387.9,-46.9 380.3,-40.4 381.0,-27.5 389.3,-21.2" fill="#5766b9" stroke="#5766b9"/>
<polygon points="404.9,-9.1 404.4,-21.7 396.7,-27.8 389.3,-21.2 389.7,-8.4 397.6,-2.4" fill="#596bbe" stroke="#596bbe"/>
<polygon points="230.0,-326.9 227.7,-336.8 216.7,-343.0 207.9,-339.4 210.2,-329.4 221.3,-323.1" fill="#23965f" stroke="#23965f"/>
<polygon points="243.3,-310.2 240.9,-320.5 230.0,-326.9 221.3,-323.1 223.5,-312.7 234.6,-306.2" fill="#008d5b" stroke="#008d5b"/>
<polygon points="256.5,-293.0 254.1,-303.6 243.3,-310.2 234.6,-306.2 236.8,-295.4 247.8,-288.8" fill="#008556" stroke="#008556"/>
<polygon points="269.5,-275.3 267.2,-286.3 256.5,-293.0 247.8,-288.8 250.0,-277.7 260.9,-270.9" fill="#008154" stroke="#008154"/>
<polygon points="282.4,-257.3 280.1,-268.5 269.5,-275.3 260.9,-270.9 263.1,-259.5 273.9,-252.7" fill="#008392" stroke="#008392"/>
<polygon points="295.0,-238.8 292.8,-250.4 282.4,-257.3 273.9,-252.7 276.0,-241.0 286.6,-234.0" fill="#007f8f" stroke="#007f8f"/>
<polygon points="307.5,-220.1 305.4,-231.9 295.0,-238.8 286.6,-234.0 288.7,-222.1 299.2,-215.1" fill="#007085" stroke="#007085"/>
<polygon points="319.6,-201.1 317.6,-213.1 307.5,-220.1 299.2,-215.1 301.1,-203.0 311.4,-195.9" fill="#006f85" stroke="#006f85"/>
<polygon points="331.5,-181.9 329.6,-194.1 319.6,-201.1 311.4,-195.9 313.3,-183.6 323.4,-176.6" fill="#00734d" stroke="#00734d"/>
<polygon points="343.0,-162.6 341.2,-174.9 331.5,-181.9 323.4,-176.6 325.1,-164.1 335.0,-157.1" fill="#008255" stroke="#008255"/>
<polygon points="354.1,-143.2 352.4,-155.6 343.0,-162.6 335.0,-157.1 336.7,-144.5 346.3,-137.6" fill="#00734d" stroke="#00734d"/>
<polygon points="364.8,-123.8 363.3,-136.3 354.1,-143.2 346.3,-137.6 347.8,-124.8 357.2,-118.0" fill="#068f5b" stroke="#068f5b"/>
<polygon points="375.1,-104.4 373.7,-117.0 364.8,-123.8 357.2,-118.0 358.5,-105.2 367.6,-98.4" fill="#007850" stroke="#007850"/>
<polygon points="384.9,-85.1 383.7,-97.7 375.1,-104.4 367.6,-98.4 368.8,-85.6 377.6,-79.0" fill="#007c52" stroke="#007c52"/>
<polygon points="394.3,-65.9 393.2,-78.5 384.9,-85.1 377.6,-79.0 378.6,-66.2 387.0,-59.7" fill="#008054" stroke="#008054"/>
<polygon points="403.0,-46.9 402.2,-59.5 394.3,-65.9 387.0,-59.7 387.9,-46.9 396.0,-40.6" fill="#5665b8" stroke="#5665b8"/>
<polygon points="275.4,-290.3 272.9,-300.8 262.4,-307.4 254.1,-303.6 256.5,-293.0 267.2,-286.3" fill="#008255" stroke="#008255"/>
<polygon points="288.2,-272.7 285.8,-283.5 275.4,-290.3 267.2,-286.3 269.5,-275.3 280.1,-268.5" fill="#007950" stroke="#007950"/>
<polygon points="300.9,-254.8 298.5,-265.9 288.2,-272.7 280.1,-268.5 282.4,-257.3 292.8,-250.4" fill="#00734d" stroke="#00734d"/>
<polygon points="313.3,-236.5 311.0,-247.8 300.9,-254.8 292.8,-250.4 295.0,-238.8 305.4,-231.9" fill="#00734d" stroke="#00734d"/>
<polygon points="325.4,-217.9 323.2,-229.5 313.3,-236.5 305.4,-231.9 307.5,-220.1 317.6,-213.1" fill="#00734d" stroke="#00734d"/>
<polygon points="337.2,-199.1 335.1,-210.9 325.4,-217.9 317.6,-213.1 319.6,-201.1 329.6,-194.1" fill="#00734d" stroke="#00734d"/>
<polygon points="348.8,-180.1 346.7,-192.0 337.2,-199.1 329.6,-194.1 331.5,-181.9 341.2,-174.9" fill="#00734d" stroke="#00734d"/>
<polygon points="359.9,-161.0 358.0,-173.1 348.8,-180.1 341.2,-174.9 343.0,-162.6 352.4,-155.6" fill="#00734d" stroke="#00734d"/>
<polygon points="370.6,-141.8 368.9,-154.0 359.9,-161.0 352.4,-155.6 354.1,-143.2 363.3,-136.3" fill="#00744e" stroke="#00744e"/>
<polygon points="380.9,-122.6 379.3,-134.9 370.6,-141.8 363.3,-136.3 364.8,-123.8 373.7,-117.0" fill="#007850" stroke="#007850"/>
<polygon points="390.7,-103.5 389.3,-115.8 380.9,-122.6 373.7,-117.0 375.1,-104.4 383.7,-97.7" fill="#007b51" stroke="#007b51"/>
</g>
<g id="ferns" fill="none" stroke-linecap="round">
<path d="M-265.1,247.8L-271.7,264.1M-268.4,256.0L-277.6,259.0M-268.4,256.0L-263.9,264.5" stroke="#ffffff" stroke-width="5"/>
<path d="M-258.0,230.8L-278.0,229.0M-268.0,229.9L-274.3,220.9M-268.0,229.9L-275.8,237.7" stroke="#c9eeff" stroke-width="2.6"/>
<path d="M-258.0,230.8L-265.1,247.8M-261.6,239.3L-271.3,242.3M-261.6,239.3L-256.9,248.4" stroke="#ffffff" stroke-width="5"/>
<path d="M-275.9,173.6L-295.9,172.4M-285.9,173.0L-292.5,164.2M-285.9,173.0L-293.4,181.0" stroke="#c9eeff" stroke-width="2.6"/>
<path d="M-250.4,213.0L-258.0,230.8M-254.2,221.9L-264.4,225.0M-254.2,221.9L-249.4,231.4" stroke="#ffffff" stroke-width="5"/>
<path d="M-258.0,230.8L-245.0,249.7M-251.5,240.3L-254.8,252.4M-251.5,240.3L-238.9,241.4" stroke="#c9eeff" stroke-width="2.6"/>
<path d="M-245.0,249.7L-231.8,268.2M-238.4,259.0L-241.5,271.1M-238.4,259.0L-225.9,260.0" stroke="#c9eeff" stroke-width="2.6"/>
<path d="M-231.8,268.2L-218.5,286.4M-225.1,277.3L-228.0,289.3M-225.1,277.3L-212.8,278.1" stroke="#c9eeff" stroke-width="2.6"/>
<path d="M-255.1,174.6L-275.9,173.6M-265.5,174.1L-272.4,165.0M-265.5,174.1L-273.3,182.5" stroke="#c9eeff" stroke-width="2.6"/>
<path d="M-242.2,194.5L-250.4,213.0M-246.3,203.8L-257.0,206.9M-246.3,203.8L-241.4,213.7" stroke="#ffffff" stroke-width="5"/>
<path d="M-202.6,252.7L-224.1,251.3M-213.3,252.0L-220.4,242.5M-213.3,252.0L-221.5,260.6" stroke="#c9eeff" stroke-width="2.6"/>
<path d="M-162.1,307.2L-183.9,305.8M-173.0,306.5L-180.1,296.8M-173.0,306.5L-181.3,315.1" stroke="#c9eeff" stroke-width="2.6"/>
<path d="M-121.9,356.7L-130.3,370.5M-126.1,363.6L-134.9,365.0M-126.1,363.6L-123.3,372.0" stroke="#ffffff" stroke-width="5"/>
<path d="M-233.7,175.4L-255.1,174.6M-244.4,175.0L-251.7,165.7M-244.4,175.0L-252.3,183.7" stroke="#c9eeff" stroke-width="2.6"/>
<path d="M-233.7,175.4L-242.2,194.5M-238.0,185.0L-249.1,188.1M-238.0,185.0L-232.9,195.3" stroke="#ffffff" stroke-width="5"/>
<path d="M-180.5,253.8L-202.6,252.7M-191.5,253.3L-198.9,243.6M-191.5,253.3L-199.8,262.2" stroke="#c9eeff" stroke-width="2.6"/>
<path d="M-139.9,308.4L-162.1,307.2M-151.0,307.8L-158.4,298.0M-151.0,307.8L-159.4,316.8" stroke="#c9eeff" stroke-width="2.6"/>
<path d="M-113.1,341.9L-121.9,356.7M-117.5,349.3L-126.9,350.8M-117.5,349.3L-114.4,358.3" stroke="#ffffff" stroke-width="5"/>
<path d="M-121.9,356.7L-108.8,371.8M-115.4,364.3L-117.1,375.2M-115.4,364.3L-104.3,364.1" stroke="#c9eeff" stroke-width="2.6"/>
<path d="M-108.8,371.8L-95.8,386.2M-102.3,379.0L-103.7,389.6M-102.3,379.0L-91.6,378.6" stroke="#c9eeff" stroke-width="2.6"/>
<path d="M-262.7,93.8L-271.7,114.3M-267.2,104.0L-278.9,107.5M-267.2,104.0L-261.7,115.0" stroke="#c9eeff" stroke-width="2.6"/>
<path d="M-224.7,155.7L-233.7,175.4M-229.2,165.5L-240.7,168.7M-229.2,165.5L-224.0,176.3" stroke="#ffffff" stroke-width="5"/>
<path d="M-198.3,196.2L-220.6,195.4M-209.4,195.8L-217.0,186.2M-209.4,195.8L-217.6,205.0" stroke="#c9eeff" stroke-width="2.6"/>
<path d="M-157.8,254.7L-180.5,253.8M-169.2,254.3L-176.8,244.4M-169.2,254.3L-177.5,263.5" stroke="#c9eeff" stroke-width="2.6"/>
<path d="M-117.3,309.3L-139.9,308.4M-128.6,308.8L-136.2,299.0M-128.6,308.8L-137.0,318.1" stroke="#c9eeff" stroke-width="2.6"/>
<path d="M-103.9,326.3L-113.1,341.9M-108.5,334.1L-118.4,335.8M-108.5,334.1L-105.2,343.5" stroke="#ffffff" stroke-width="5"/>
<path d="M-288.5,11.0L-297.9,32.1M-293.2,21.5L-305.4,25.0M-293.2,21.5L-287.7,32.9" stroke="#c9eeff" stroke-width="2.6"/>
<path d="M-253.3,73.0L-262.7,93.8M-258.0,83.4L-270.1,86.8M-258.0,83.4L-252.5,94.7" stroke="#c9eeff" stroke-width="2.6"/>
<path d="M-228.2,114.7L-250.3,114.5M-239.2,114.6L-247.0,105.2M-239.2,114.6L-247.1,123.8" stroke="#ffffff" stroke-width="5"/>
<path d="M-215.2,135.4L-224.7,155.7M-219.9,145.5L-231.8,148.7M-219.9,145.5L-214.7,156.7" stroke="#ffffff" stroke-width="5"/>
<path d="M-175.4,196.7L-198.3,196.2M-186.8,196.5L-194.7,186.6M-186.8,196.5L-195.1,205.9" stroke="#c9eeff" stroke-width="2.6"/>
<path d="M-134.8,255.4L-157.8,254.7M-146.3,255.0L-154.2,245.1M-146.3,255.0L-154.7,264.5" stroke="#c9eeff" stroke-width="2.6"/>
<path d="M-94.3,309.8L-117.3,309.3M-105.8,309.5L-113.7,299.7M-105.8,309.5L-114.2,319.0" stroke="#c9eeff" stroke-width="2.6"/>
<path d="M-94.3,309.8L-103.9,326.3M-99.1,318.1L-109.5,319.8M-99.1,318.1L-95.6,327.9" stroke="#ffffff" stroke-width="5"/>
<path d="M-300.2,-50.6L-320.1,-49.1M-310.2,-49.8L-317.8,-57.7M-310.2,-49.8L-316.6,-40.9" stroke="#ffffff" stroke-width="5"/>
<path d="M-278.7,-10.4L-288.5,11.0M-283.6,0.3L-296.1,3.7M-283.6,0.3L-278.1,12.0" stroke="#c9eeff" stroke-width="2.6"/>
<path d="M-243.5,51.8L-253.3,73.0M-248.4,62.4L-260.8,65.7M-248.4,62.4L-242.9,74.0" stroke="#c9eeff" stroke-width="2.6"/>
<path d="M-205.4,114.7L-228.2,114.7M-216.8,114.7L-224.8,105.1M-216.8,114.7L-224.8,124.2" stroke="#ffffff" stroke-width="5"/>
<path d="M-205.4,114.7L-215.2,135.4M-210.3,125.1L-222.5,128.3M-210.3,125.1L-205.1,136.5" stroke="#ffffff" stroke-width="5"/>
<path d="M-152.0,197.1L-175.4,196.7M-163.7,196.9L-171.8,186.9M-163.7,196.9L-172.1,206.6" stroke="#c9eeff" stroke-width="2.6"/>
<path d="M-111.3,255.8L-134.8,255.4M-123.0,255.6L-131.2,245.5M-123.0,255.6L-131.5,265.3" stroke="#c9eeff" stroke-width="2.6"/>
<path d="M-84.3,292.6L-94.3,309.8M-89.3,301.2L-100.1,303.1M-89.3,301.2L-85.6,311.5" stroke="#ffffff" stroke-width="5"/>
<path d="M-94.3,309.8L-81.0,326.8M-87.7,318.3L-90.1,329.9M-87.7,318.3L-75.8,318.7" stroke="#c9eeff" stroke-width="2.6"/>
<path d="M-81.0,326.8L-67.9,343.1M-74.5,335.0L-76.7,346.3M-74.5,335.0L-63.0,335.2" stroke="#c9eeff" stroke-width="2.6"/>
<path d="M-67.9,343.1L-55.0,358.7M-61.5,350.9L-63.5,361.9M-61.5,350.9L-50.3,351.0" stroke="#c9eeff" stroke-width="2.6"/>
<path d="M-279.5,-52.1L-300.2,-50.6M-289.9,-51.3L-297.8,-59.5M-289.9,-51.3L-296.6,-42.1" stroke="#ffffff" stroke-width="5"/>
<path d="M-268.6,-31.9L-278.7,-10.4M-273.6,-21.1L-286.3,-17.8M-273.6,-21.1L-268.2,-9.2" stroke="#c9eeff" stroke-width="2.6"/>
<path d="M-233.3,30.2L-243.5,51.8M-238.4,41.0L-251.1,44.3M-238.4,41.0L-232.9,52.9" stroke="#c9eeff" stroke-width="2.6"/>
<path d="M-128.2,197.2L-152.0,197.1M-140.1,197.2L-148.5,187.1M-140.1,197.2L-148.6,207.1" stroke="#c9eeff" stroke-width="2.6"/>
<path d="M-87.5,255.9L-111.3,255.8M-99.4,255.8L-107.7,245.8M-99.4,255.8L-107.9,265.8" stroke="#c9eeff" stroke-width="2.6"/>
<path d="M-74.0,274.5L-84.3,292.6M-79.2,283.5L-90.4,285.6M-79.2,283.5L-75.2,294.3" stroke="#ffffff" stroke-width="5"/>
<path d="M-258.1,-53.5L-279.5,-52.1M-268.8,-52.8L-277.0,-61.3M-268.8,-52.8L-275.8,-43.2" stroke="#ffffff" stroke-width="5"/>
<path d="M-258.1,-53.5L-268.6,-31.9M-263.3,-42.7L-276.2,-39.5M-263.3,-42.7L-257.9,-30.6" stroke="#c9eeff" stroke-width="2.6"/>
<path d="M-222.8,8.5L-233.3,30.2M-228.1,19.4L-241.0,22.6M-228.1,19.4L-222.6,31.5" stroke="#c9eeff" stroke-width="2.6"/>
<path d="M-184.8,72.0L-195.3,93.5M-190.0,82.8L-202.8,85.9M-190.0,82.8L-184.7,94.8" stroke="#c9eeff" stroke-width="2.6"/>
<path d="M-144.9,135.4L-168.8,135.6M-156.8,135.5L-165.4,125.4M-156.8,135.5L-165.3,145.6" stroke="#c9eeff" stroke-width="2.6"/>
<path d="M-104.1,197.2L-128.2,197.2M-116.2,197.2L-124.7,187.1M-116.2,197.2L-124.7,207.4" stroke="#c9eeff" stroke-width="2.6"/>
<path d="M-63.4,255.8L-87.5,255.9M-75.5,255.9L-84.0,245.8M-75.5,255.9L-83.9,266.0" stroke="#c9eeff" stroke-width="2.6"/>
<path d="M-63.4,255.8L-74.0,274.5M-68.7,265.2L-80.4,267.3M-68.7,265.2L-64.6,276.3" stroke="#ffffff" stroke-width="5"/>
<path d="M-269.0,-73.6L-279.5,-93.3M-274.3,-83.5L-269.7,-94.8M-274.3,-83.5L-286.3,-86.0" stroke="#c9eeff" stroke-width="2.6"/>
<path d="M-258.1,-53.5L-269.0,-73.6M-263.6,-63.6L-259.0,-75.3M-263.6,-63.6L-275.9,-66.1" stroke="#c9eeff" stroke-width="2.6"/>
<path d="M-235.9,-55.0L-258.1,-53.5M-247.0,-54.3L-255.4,-63.1M-247.0,-54.3L-254.2,-44.4" stroke="#ffffff" stroke-width="5"/>
<path d="M-212.1,-13.5L-222.8,8.5M-217.4,-2.5L-230.5,0.7M-217.4,-2.5L-212.0,9.8" stroke="#c9eeff" stroke-width="2.6"/>
<path d="M-174.0,50.1L-184.8,72.0M-179.4,61.1L-192.4,64.2M-179.4,61.1L-174.0,73.3" stroke="#c9eeff" stroke-width="2.6"/>
<path d="M-120.5,135.2L-144.9,135.4M-132.7,135.3L-141.4,125.1M-132.7,135.3L-141.2,145.6" stroke="#c9eeff" stroke-width="2.6"/>
<path d="M-79.6,197.0L-104.1,197.2M-91.8,197.1L-100.6,186.9M-91.8,197.1L-100.4,207.5" stroke="#c9eeff" stroke-width="2.6"/>
<path d="M-52.5,236.5L-63.4,255.8M-58.0,246.1L-70.0,248.4M-58.0,246.1L-53.7,257.6" stroke="#ffffff" stroke-width="5"/>
<path d="M-63.4,255.8L-50.1,274.4M-56.8,265.1L-59.9,277.3M-56.8,265.1L-44.2,266.0" stroke="#c9eeff" stroke-width="2.6"/>
<path d="M-50.1,274.4L-36.9,292.4M-43.5,283.4L-46.4,295.3M-43.5,283.4L-31.2,284.2" stroke="#c9eeff" stroke-width="2.6"/>
<path d="M-36.9,292.4L-23.9,309.8M-30.4,301.1L-33.1,312.7M-30.4,301.1L-18.5,301.7" stroke="#c9eeff" stroke-width="2.6"/>
<path d="M-23.9,309.8L-11.1,326.5M-17.5,318.1L-20.0,329.4M-17.5,318.1L-6.0,318.6" stroke="#c9eeff" stroke-width="2.6"/>
<path d="M-11.1,326.5L1.4,342.5M-4.9,334.5L-7.2,345.4M-4.9,334.5L6.3,334.8" stroke="#c9eeff" stroke-width="2.6"/>
<path d="M1.4,342.5L13.6,357.7M7.5,350.1L5.4,360.6M7.5,350.1L18.2,350.3" stroke="#c9eeff" stroke-width="2.6"/>
<path d="M-213.1,-56.4L-235.9,-55.0M-224.5,-55.7L-233.2,-64.8M-224.5,-55.7L-232.0,-45.6" stroke="#ffffff" stroke-width="5"/>
<path d="M-201.0,-35.6L-212.1,-13.5M-206.5,-24.5L-219.7,-21.4M-206.5,-24.5L-201.1,-12.1" stroke="#c9eeff" stroke-width="2.6"/>
<path d="M-163.0,28.0L-174.0,50.1M-168.5,39.1L-181.7,42.3M-168.5,39.1L-163.1,51.6" stroke="#c9eeff" stroke-width="2.6"/>
<path d="M-95.8,134.8L-120.5,135.2M-108.2,135.0L-117.1,124.7M-108.2,135.0L-116.7,145.5" stroke="#c9eeff" stroke-width="2.6"/>
<path d="M-54.9,196.6L-79.6,197.0M-67.3,196.8L-76.2,186.5M-67.3,196.8L-75.8,207.4" stroke="#c9eeff" stroke-width="2.6"/>
<path d="M-41.4,216.5L-52.5,236.5M-47.0,226.5L-59.3,228.8M-47.0,226.5L-42.5,238.2" stroke="#ffffff" stroke-width="5"/>
<path d="M-189.7,-57.7L-213.1,-56.4M-201.4,-57.1L-210.3,-66.4M-201.4,-57.1L-209.1,-46.7" stroke="#ffffff" stroke-width="5"/>
<path d="M-189.7,-57.7L-201.0,-35.6M-195.4,-46.7L-208.7,-43.6M-195.4,-46.7L-190.0,-34.1" stroke="#c9eeff" stroke-width="2.6"/>
<path d="M-151.7,5.8L-163.0,28.0M-157.3,16.9L-170.7,20.0M-157.3,16.9L-151.9,29.5" stroke="#c9eeff" stroke-width="2.6"/>
<path d="M-70.8,134.2L-95.8,134.8M-83.3,134.5L-92.4,124.2M-83.3,134.5L-91.9,145.2" stroke="#c9eeff" stroke-width="2.6"/>
<path d="M-30.1,196.0L-54.9,196.6M-42.5,196.3L-51.5,186.0M-42.5,196.3L-51.0,207.0" stroke="#c9eeff" stroke-width="2.6"/>
<path d="M-30.1,196.0L-41.4,216.5M-35.7,206.3L-48.4,208.7M-35.7,206.3L-31.1,218.3" stroke="#ffffff" stroke-width="5"/>
<path d="M59.2,384.2L70.6,369.3M64.9,376.8L75.2,376.3M64.9,376.8L62.6,366.7" stroke="#ffffff" stroke-width="5"/>
<path d="M-235.8,-138.2L-246.3,-157.1M-241.1,-147.7L-236.8,-158.8M-241.1,-147.7L-252.8,-149.9" stroke="#c9eeff" stroke-width="2.6"/>
<path d="M-224.9,-118.7L-235.8,-138.2M-230.4,-128.4L-226.0,-139.9M-230.4,-128.4L-242.4,-130.7" stroke="#c9eeff" stroke-width="2.6"/>
<path d="M-213.5,-98.8L-224.9,-118.7M-219.2,-108.7L-214.8,-120.6M-219.2,-108.7L-231.6,-111.0" stroke="#c9eeff" stroke-width="2.6"/>
<path d="M-201.8,-78.4L-213.5,-98.8M-207.7,-88.6L-203.3,-100.7M-207.7,-88.6L-220.4,-90.8" stroke="#c9eeff" stroke-width="2.6"/>
<path d="M-189.7,-57.7L-201.8,-78.4M-195.8,-68.1L-191.3,-80.5M-195.8,-68.1L-208.7,-70.3" stroke="#c9eeff" stroke-width="2.6"/>
<path d="M-165.8,-59.1L-189.7,-57.7M-177.8,-58.4L-186.8,-68.0M-177.8,-58.4L-185.7,-47.9" stroke="#ffffff" stroke-width="5"/>
<path d="M-140.2,-16.6L-151.7,5.8M-145.9,-5.4L-159.4,-2.4M-145.9,-5.4L-140.5,7.3" stroke="#c9eeff" stroke-width="2.6"/>
<path d="M-45.7,133.6L-70.8,134.2M-58.3,133.9L-67.4,123.5M-58.3,133.9L-66.9,144.7" stroke="#c9eeff" stroke-width="2.6"/>
<path d="M-18.5,175.0L-30.1,196.0M-24.3,185.5L-37.2,188.1M-24.3,185.5L-19.5,197.8" stroke="#ffffff" stroke-width="5"/>
<path d="M-30.1,196.0L-16.6,215.9M-23.3,205.9L-27.0,218.6M-23.3,205.9L-10.2,207.3" stroke="#c9eeff" stroke-width="2.6"/>
<path d="M-16.6,215.9L-3.4,235.2M-10.0,225.6L-13.5,238.0M-10.0,225.6L2.8,226.8" stroke="#c9eeff" stroke-width="2.6"/>
<path d="M-3.4,235.2L9.7,254.1M3.1,244.7L-0.2,256.8M3.1,244.7L15.7,245.8" stroke="#c9eeff" stroke-width="2.6"/>
<path d="M9.7,254.1L22.5,272.4M16.1,263.3L12.9,275.1M16.1,263.3L28.3,264.3" stroke="#c9eeff" stroke-width="2.6"/>
<path d="M22.5,272.4L35.1,290.1M28.8,281.2L25.8,292.8M28.8,281.2L40.7,282.2" stroke="#c9eeff" stroke-width="2.6"/>
<path d="M35.1,290.1L47.3,307.1M41.2,298.6L38.4,309.7M41.2,298.6L52.7,299.4" stroke="#c9eeff" stroke-width="2.6"/>
<path d="M47.3,307.1L59.3,323.3M53.3,315.2L50.7,326.0M53.3,315.2L64.4,315.9" stroke="#c9eeff" stroke-width="2.6"/>
<path d="M59.3,323.3L70.9,338.8M65.1,331.1L62.6,341.4M65.1,331.1L75.7,331.7" stroke="#c9eeff" stroke-width="2.6"/>
<path d="M-141.5,-60.4L-165.8,-59.1M-153.6,-59.7L-162.8,-69.5M-153.6,-59.7L-161.7,-49.0" stroke="#ffffff" stroke-width="5"/>
<path d="M-128.5,-39.1L-140.2,-16.6M-134.4,-27.9L-147.9,-24.8M-134.4,-27.9L-129.0,-15.0" stroke="#c9eeff" stroke-width="2.6"/>
<path d="M-88.6,25.5L-100.2,48.0M-94.4,36.8L-108.0,39.8M-94.4,36.8L-89.0,49.6" stroke="#c9eeff" stroke-width="2.6"/>
<path d="M-61.3,68.8L-86.6,69.6M-74.0,69.2L-83.3,58.8M-74.0,69.2L-82.6,80.1" stroke="#c9eeff" stroke-width="2.6"/>
<path d="M-20.4,132.8L-45.7,133.6M-33.0,133.2L-42.3,122.8M-33.0,133.2L-41.6,144.1" stroke="#c9eeff" stroke-width="2.6"/>
<path d="M-6.8,153.7L-18.5,175.0M-12.7,164.3L-25.8,167.0M-12.7,164.3L-7.8,176.8" stroke="#ffffff" stroke-width="5"/>
<path d="M104.6,351.5L93.8,337.0M99.2,344.2L101.5,334.6M99.2,344.2L89.2,343.7" stroke="#ffffff" stroke-width="5"/>
<path d="M114.9,365.1L104.6,351.5M109.8,358.3L111.8,349.1M109.8,358.3L100.3,357.8" stroke="#ffffff" stroke-width="5"/>
<path d="M-116.7,-61.6L-141.5,-60.4M-129.1,-61.0L-138.4,-71.0M-129.1,-61.0L-137.3,-50.1" stroke="#ffffff" stroke-width="5"/>
<path d="M-116.7,-61.6L-128.5,-39.1M-122.6,-50.4L-136.3,-47.4M-122.6,-50.4L-117.3,-37.4" stroke="#c9eeff" stroke-width="2.6"/>
<path d="M-76.8,2.9L-88.6,25.5M-82.7,14.2L-96.4,17.2M-82.7,14.2L-77.3,27.2" stroke="#c9eeff" stroke-width="2.6"/>
<path d="M-35.9,68.0L-61.3,68.8M-48.6,68.4L-58.0,57.9M-48.6,68.4L-57.3,79.4" stroke="#c9eeff" stroke-width="2.6"/>
<path d="M5.0,131.9L-20.4,132.8M-7.7,132.3L-17.0,122.0M-7.7,132.3L-16.3,143.4" stroke="#c9eeff" stroke-width="2.6"/>
<path d="M5.0,131.9L-6.8,153.7M-0.9,142.8L-14.2,145.5M-0.9,142.8L4.1,155.4" stroke="#ffffff" stroke-width="5"/>
<path d="M-189.8,-182.8L-200.7,-201.4M-195.3,-192.1L-191.3,-203.3M-195.3,-192.1L-207.0,-194.1" stroke="#c9eeff" stroke-width="2.6"/>
<path d="M-178.5,-163.7L-189.8,-182.8M-184.2,-173.3L-180.1,-184.8M-184.2,-173.3L-196.2,-175.3" stroke="#c9eeff" stroke-width="2.6"/>
<path d="M-166.8,-144.1L-178.5,-163.7M-172.7,-153.9L-168.5,-165.8M-172.7,-153.9L-185.1,-155.9" stroke="#c9eeff" stroke-width="2.6"/>
<path d="M-154.7,-124.0L-166.8,-144.1M-160.8,-134.1L-156.6,-146.3M-160.8,-134.1L-173.5,-136.1" stroke="#c9eeff" stroke-width="2.6"/>
<path d="M-142.3,-103.6L-154.7,-124.0M-148.5,-113.8L-144.3,-126.3M-148.5,-113.8L-161.5,-115.8" stroke="#c9eeff" stroke-width="2.6"/>
<path d="M-129.7,-82.7L-142.3,-103.6M-136.0,-93.1L-131.7,-105.8M-136.0,-93.1L-149.3,-95.2" stroke="#c9eeff" stroke-width="2.6"/>
<path d="M-116.7,-61.6L-129.7,-82.7M-123.2,-72.2L-118.9,-85.1M-123.2,-72.2L-136.7,-74.2" stroke="#c9eeff" stroke-width="2.6"/>
<path d="M-91.7,-62.8L-116.7,-61.6M-104.2,-62.2L-113.6,-72.3M-104.2,-62.2L-112.6,-51.2" stroke="#ffffff" stroke-width="5"/>
<path d="M-64.9,-19.7L-76.8,2.9M-70.8,-8.4L-84.6,-5.4M-70.8,-8.4L-65.5,4.6" stroke="#c9eeff" stroke-width="2.6"/>
<path d="M-10.3,67.0L-35.9,68.0M-23.1,67.5L-32.5,57.0M-23.1,67.5L-31.7,78.6" stroke="#c9eeff" stroke-width="2.6"/>
<path d="M16.9,109.8L5.0,131.9M11.0,120.9L-2.5,123.6M11.0,120.9L16.1,133.7" stroke="#ffffff" stroke-width="5"/>
<path d="M5.0,131.9L18.5,152.7M11.7,142.3L7.7,155.3M11.7,142.3L25.3,144.0" stroke="#c9eeff" stroke-width="2.6"/>
<path d="M18.5,152.7L31.7,173.1M25.1,162.9L21.2,175.7M25.1,162.9L38.4,164.5" stroke="#c9eeff" stroke-width="2.6"/>
<path d="M31.7,173.1L44.8,193.2M38.3,183.2L34.5,195.8M38.3,183.2L51.4,184.7" stroke="#c9eeff" stroke-width="2.6"/>
<path d="M44.8,193.2L57.7,212.7M51.3,203.0L47.6,215.3M51.3,203.0L64.1,204.4" stroke="#c9eeff" stroke-width="2.6"/>
<path d="M57.7,212.7L70.3,231.8M64.0,222.3L60.5,234.3M64.0,222.3L76.5,223.7" stroke="#c9eeff" stroke-width="2.6"/>
<path d="M70.3,231.8L82.7,250.3M76.5,241.0L73.1,252.8M76.5,241.0L88.6,242.4" stroke="#c9eeff" stroke-width="2.6"/>
<path d="M82.7,250.3L94.7,268.1M88.7,259.2L85.4,270.6M88.7,259.2L100.4,260.5" stroke="#c9eeff" stroke-width="2.6"/>
<path d="M-66.4,-63.9L-91.7,-62.8M-79.0,-63.4L-88.5,-73.6M-79.0,-63.4L-87.5,-52.3" stroke="#ffffff" stroke-width="5"/>
<path d="M-52.9,-42.4L-64.9,-19.7M-58.9,-31.1L-72.7,-28.1M-58.9,-31.1L-53.6,-18.0" stroke="#c9eeff" stroke-width="2.6"/>
<path d="M15.3,66.1L-10.3,67.0M2.5,66.6L-6.9,56.1M2.5,66.6L-6.1,77.7" stroke="#c9eeff" stroke-width="2.6"/>
<path d="M28.9,87.5L16.9,109.8M22.9,98.7L9.3,101.5M22.9,98.7L28.1,111.6" stroke="#ffffff" stroke-width="5"/>
<path d="M106.7,209.7L94.7,230.2M100.7,219.9L87.8,222.1M100.7,219.9L105.1,232.3" stroke="#ffffff" stroke-width="5"/>
<path d="M172.9,312.1L160.8,329.6M166.8,320.9L155.2,321.9M166.8,320.9L169.9,332.1" stroke="#c9eeff" stroke-width="2.6"/>
<path d="M-40.9,-65.0L-66.4,-63.9M-53.7,-64.5L-63.1,-74.8M-53.7,-64.5L-62.2,-53.4" stroke="#ffffff" stroke-width="5"/>
<path d="M-40.9,-65.0L-52.9,-42.4M-46.9,-53.7L-60.7,-50.8M-46.9,-53.7L-41.6,-40.7" stroke="#c9eeff" stroke-width="2.6"/>
<path d="M40.9,65.0L15.3,66.1M28.1,65.5L18.6,55.1M28.1,65.5L19.5,76.7" stroke="#c9eeff" stroke-width="2.6"/>
<path d="M40.9,65.0L28.9,87.5M34.9,76.3L21.2,79.2M34.9,76.3L40.1,89.3" stroke="#ffffff" stroke-width="5"/>
<path d="M118.8,188.7L106.7,209.7M112.7,199.2L99.6,201.5M112.7,199.2L117.3,211.7" stroke="#ffffff" stroke-width="5"/>
<path d="M153.8,244.4L141.7,264.1M147.7,254.2L135.2,256.1M147.7,254.2L151.7,266.3" stroke="#c9eeff" stroke-width="2.6"/>
<path d="M185.0,294.0L172.9,312.1M178.9,303.1L167.0,304.4M178.9,303.1L182.3,314.6" stroke="#c9eeff" stroke-width="2.6"/>
<path d="M-93.7,-149.0L-106.4,-169.1M-100.1,-159.0L-96.1,-171.5M-100.1,-159.0L-113.0,-160.8" stroke="#c9eeff" stroke-width="2.6"/>
<path d="M-80.8,-128.5L-93.7,-149.0M-87.3,-138.7L-83.2,-151.4M-87.3,-138.7L-100.5,-140.5" stroke="#c9eeff" stroke-width="2.6"/>
<path d="M-67.7,-107.6L-80.8,-128.5M-74.3,-118.0L-70.1,-130.9M-74.3,-118.0L-87.7,-119.9" stroke="#c9eeff" stroke-width="2.6"/>
<path d="M-54.4,-86.4L-67.7,-107.6M-61.0,-97.0L-56.8,-110.1M-61.0,-97.0L-74.7,-98.9" stroke="#c9eeff" stroke-width="2.6"/>
<path d="M-40.9,-65.0L-54.4,-86.4M-47.6,-75.7L-43.4,-89.0M-47.6,-75.7L-61.4,-77.6" stroke="#c9eeff" stroke-width="2.6"/>
<path d="M-15.3,-66.1L-40.9,-65.0M-28.1,-65.5L-37.6,-76.0M-28.1,-65.5L-36.7,-54.4" stroke="#ffffff" stroke-width="5"/>
<path d="M12.0,-22.7L0.0,0.0M6.0,-11.4L-7.8,-8.4M6.0,-11.4L11.3,1.7" stroke="#c9eeff" stroke-width="2.6"/>
<path d="M52.9,42.4L40.9,65.0M46.9,53.7L33.1,56.7M46.9,53.7L52.2,66.8" stroke="#ffffff" stroke-width="5"/>
<path d="M40.9,65.0L54.4,86.4M47.6,75.7L43.4,89.0M47.6,75.7L61.4,77.6" stroke="#c9eeff" stroke-width="2.6"/>
<path d="M54.4,86.4L67.7,107.6M61.0,97.0L56.8,110.1M61.0,97.0L74.7,98.9" stroke="#c9eeff" stroke-width="2.6"/>
<path d="M67.7,107.6L80.8,128.5M74.3,118.0L70.1,130.9M74.3,118.0L87.7,119.9" stroke="#c9eeff" stroke-width="2.6"/>
<path d="M80.8,128.5L93.7,149.0M87.3,138.7L83.2,151.4M87.3,138.7L100.5,140.5" stroke="#c9eeff" stroke-width="2.6"/>
<path d="M165.8,224.3L153.8,244.4M159.8,234.3L147.1,236.4M159.8,234.3L164.0,246.5" stroke="#c9eeff" stroke-width="2.6"/>
<path d="M197.1,275.4L185.0,294.0M191.1,284.7L178.9,286.2M191.1,284.7L194.6,296.4" stroke="#c9eeff" stroke-width="2.6"/>
<path d="M-106.7,-248.5L-130.4,-246.6M-118.5,-247.6L-127.7,-256.9M-118.5,-247.6L-126.1,-236.9" stroke="#c9eeff" stroke-width="2.6"/>
<path d="M10.3,-67.0L-15.3,-66.1M-2.5,-66.6L-12.0,-77.0M-2.5,-66.6L-11.2,-55.4" stroke="#ffffff" stroke-width="5"/>
<path d="M24.0,-45.4L12.0,-22.7M18.0,-34.1L4.2,-31.1M18.0,-34.1L23.3,-21.0" stroke="#c9eeff" stroke-width="2.6"/>
<path d="M64.9,19.7L52.9,42.4M58.9,31.1L45.1,34.1M58.9,31.1L64.2,44.1" stroke="#ffffff" stroke-width="5"/>
<path d="M142.8,145.9L130.8,167.5M136.8,156.7L123.5,159.2M136.8,156.7L141.7,169.3" stroke="#c9eeff" stroke-width="2.6"/>
<path d="M177.9,203.7L165.8,224.3M171.9,214.0L159.0,216.2M171.9,214.0L176.3,226.3" stroke="#c9eeff" stroke-width="2.6"/>
<path d="M209.2,256.2L197.1,275.4M203.1,265.8L190.8,267.5M203.1,265.8L207.0,277.7" stroke="#c9eeff" stroke-width="2.6"/>
<path d="M-82.7,-250.3L-106.7,-248.5M-94.7,-249.4L-103.9,-258.9M-94.7,-249.4L-102.4,-238.7" stroke="#c9eeff" stroke-width="2.6"/>
<path d="M-44.8,-193.2L-69.7,-191.9M-57.3,-192.5L-66.6,-202.5M-57.3,-192.5L-65.5,-181.6" stroke="#c9eeff" stroke-width="2.6"/>
<path d="M35.9,-68.0L10.3,-67.0M23.1,-67.5L13.6,-78.0M23.1,-67.5L14.4,-56.4" stroke="#ffffff" stroke-width="5"/>
<path d="M35.9,-68.0L24.0,-45.4M29.9,-56.7L16.2,-53.7M29.9,-56.7L35.2,-43.7" stroke="#c9eeff" stroke-width="2.6"/>
<path d="M76.8,-2.9L51.3,-2.0M64.0,-2.4L54.6,-12.8M64.0,-2.4L55.4,8.6" stroke="#c9eeff" stroke-width="2.6"/>
<path d="M76.8,-2.9L64.9,19.7M70.8,8.4L57.1,11.4M70.8,8.4L76.2,21.4" stroke="#ffffff" stroke-width="5"/>
<path d="M154.7,124.0L142.8,145.9M148.8,134.9L135.4,137.6M148.8,134.9L153.7,147.7" stroke="#c9eeff" stroke-width="2.6"/>
<path d="M189.8,182.8L177.9,203.7M183.9,193.3L170.8,195.6M183.9,193.3L188.4,205.7" stroke="#c9eeff" stroke-width="2.6"/>
<path d="M221.2,236.6L209.2,256.2M215.2,246.4L202.7,248.3M215.2,246.4L219.2,258.4" stroke="#c9eeff" stroke-width="2.6"/>
<path d="M218.6,272.3L227.6,287.6M223.1,279.9L219.8,289.1M223.1,279.9L232.7,281.6" stroke="#ffffff" stroke-width="5"/>
<path d="M-58.5,-251.8L-82.7,-250.3M-70.6,-251.0L-79.8,-260.7M-70.6,-251.0L-78.5,-240.3" stroke="#c9eeff" stroke-width="2.6"/>
<path d="M-19.9,-194.3L-44.8,-193.2M-32.4,-193.7L-41.7,-203.8M-32.4,-193.7L-40.7,-182.8" stroke="#c9eeff" stroke-width="2.6"/>
<path d="M20.4,-132.8L-5.0,-131.9M7.7,-132.3L-1.7,-142.7M7.7,-132.3L-0.9,-121.3" stroke="#c9eeff" stroke-width="2.6"/>
<path d="M22.2,-89.5L8.5,-110.8M15.4,-100.1L19.5,-113.4M15.4,-100.1L1.6,-101.9" stroke="#c9eeff" stroke-width="2.6"/>
<path d="M35.9,-68.0L22.2,-89.5M29.0,-78.7L33.2,-92.1M29.0,-78.7L15.1,-80.6" stroke="#c9eeff" stroke-width="2.6"/>
<path d="M61.3,-68.8L35.9,-68.0M48.6,-68.4L39.2,-78.8M48.6,-68.4L40.0,-57.3" stroke="#ffffff" stroke-width="5"/>
<path d="M88.6,-25.5L76.8,-2.9M82.7,-14.2L69.0,-11.2M82.7,-14.2L88.0,-1.3" stroke="#ffffff" stroke-width="5"/>
<path d="M76.8,-2.9L90.3,18.7M83.5,7.9L79.2,21.2M83.5,7.9L97.4,9.9" stroke="#c9eeff" stroke-width="2.6"/>
<path d="M128.5,39.1L116.7,61.6M122.6,50.4L109.0,53.3M122.6,50.4L127.9,63.3" stroke="#c9eeff" stroke-width="2.6"/>
<path d="M166.5,102.0L154.7,124.0M160.6,113.0L147.2,115.8M160.6,113.0L165.7,125.8" stroke="#c9eeff" stroke-width="2.6"/>
<path d="M201.7,161.7L189.8,182.8M195.8,172.3L182.6,174.8M195.8,172.3L200.5,184.7" stroke="#c9eeff" stroke-width="2.6"/>
<path d="M233.0,216.6L221.2,236.6M227.1,226.6L214.5,228.7M227.1,226.6L231.3,238.7" stroke="#c9eeff" stroke-width="2.6"/>
<path d="M-34.1,-253.1L-58.5,-251.8M-46.3,-252.4L-55.4,-262.2M-46.3,-252.4L-54.3,-241.7" stroke="#c9eeff" stroke-width="2.6"/>
<path d="M5.1,-195.2L-19.9,-194.3M-7.4,-194.8L-16.6,-205.0M-7.4,-194.8L-15.8,-183.9" stroke="#c9eeff" stroke-width="2.6"/>
<path d="M45.7,-133.6L20.4,-132.8M33.0,-133.2L23.7,-143.6M33.0,-133.2L24.4,-122.2" stroke="#c9eeff" stroke-width="2.6"/>
<path d="M86.6,-69.6L61.3,-68.8M74.0,-69.2L64.7,-79.6M74.0,-69.2L65.4,-58.3" stroke="#ffffff" stroke-width="5"/>
<path d="M100.2,-48.0L88.6,-25.5M94.4,-36.8L80.8,-33.7M94.4,-36.8L99.7,-23.9" stroke="#ffffff" stroke-width="5"/>
<path d="M140.2,16.6L128.5,39.1M134.4,27.9L120.8,30.9M134.4,27.9L139.7,40.7" stroke="#c9eeff" stroke-width="2.6"/>
<path d="M178.2,79.9L166.5,102.0M172.4,91.0L158.9,93.9M172.4,91.0L177.6,103.7" stroke="#c9eeff" stroke-width="2.6"/>
<path d="M213.4,140.3L201.7,161.7M207.5,151.0L194.4,153.6M207.5,151.0L212.4,163.5" stroke="#c9eeff" stroke-width="2.6"/>
<path d="M244.8,196.2L233.0,216.6M238.9,206.4L226.2,208.6M238.9,206.4L243.3,218.5" stroke="#c9eeff" stroke-width="2.6"/>
<path d="M-82.1,-353.5L-104.6,-351.5M-93.3,-352.5L-102.1,-361.3M-93.3,-352.5L-100.4,-342.3" stroke="#c9eeff" stroke-width="2.6"/>
<path d="M-9.7,-254.1L-34.1,-253.1M-21.9,-253.6L-31.0,-263.5M-21.9,-253.6L-30.1,-242.9" stroke="#c9eeff" stroke-width="2.6"/>
<path d="M30.1,-196.0L5.1,-195.2M17.6,-195.6L8.4,-205.9M17.6,-195.6L9.1,-184.8" stroke="#c9eeff" stroke-width="2.6"/>
<path d="M70.8,-134.2L45.7,-133.6M58.3,-133.9L49.1,-144.3M58.3,-133.9L49.6,-123.1" stroke="#c9eeff" stroke-width="2.6"/>
<path d="M111.7,-70.3L86.6,-69.6M99.2,-69.9L90.0,-80.2M99.2,-69.9L90.6,-59.1" stroke="#ffffff" stroke-width="5"/>
<path d="M111.7,-70.3L100.2,-48.0M106.0,-59.1L92.5,-56.1M106.0,-59.1L111.3,-46.4" stroke="#ffffff" stroke-width="5"/>
<path d="M151.7,-5.8L140.2,16.6M145.9,5.4L132.4,8.5M145.9,5.4L151.3,18.2" stroke="#c9eeff" stroke-width="2.6"/>
<path d="M189.7,57.7L178.2,79.9M184.0,68.8L170.6,71.8M184.0,68.8L189.2,81.5" stroke="#c9eeff" stroke-width="2.6"/>
<path d="M224.9,118.7L213.4,140.3M219.1,129.5L206.0,132.2M219.1,129.5L224.2,142.0" stroke="#c9eeff" stroke-width="2.6"/>
<path d="M256.3,175.6L244.8,196.2M250.5,185.9L237.8,188.3M250.5,185.9L255.2,198.1" stroke="#c9eeff" stroke-width="2.6"/>
<path d="M283.2,227.0L271.6,246.4M277.4,236.7L265.1,238.7M277.4,236.7L281.5,248.4" stroke="#c9eeff" stroke-width="2.6"/>
<path d="M-70.9,-338.8L-82.1,-353.5M-76.5,-346.2L-74.2,-356.1M-76.5,-346.2L-86.6,-346.7" stroke="#ffffff" stroke-width="5"/>
<path d="M-59.3,-323.3L-70.9,-338.8M-65.1,-331.1L-62.6,-341.4M-65.1,-331.1L-75.7,-331.7" stroke="#ffffff" stroke-width="5"/>
<path d="M-47.3,-307.1L-59.3,-323.3M-53.3,-315.2L-50.7,-326.0M-53.3,-315.2L-64.4,-315.9" stroke="#ffffff" stroke-width="5"/>
<path d="M-35.1,-290.1L-47.3,-307.1M-41.2,-298.6L-38.4,-309.7M-41.2,-298.6L-52.7,-299.4" stroke="#ffffff" stroke-width="5"/>
<path d="M-22.5,-272.4L-35.1,-290.1M-28.8,-281.2L-25.8,-292.8M-28.8,-281.2L-40.7,-282.2" stroke="#ffffff" stroke-width="5"/>
<path d="M-9.7,-254.1L-22.5,-272.4M-16.1,-263.3L-12.9,-275.1M-16.1,-263.3L-28.3,-264.3" stroke="#ffffff" stroke-width="5"/>
<path d="M3.4,-235.2L-9.7,-254.1M-3.1,-244.7L0.2,-256.8M-3.1,-244.7L-15.7,-245.8" stroke="#ffffff" stroke-width="5"/>
<path d="M16.6,-215.9L3.4,-235.2M10.0,-225.6L13.5,-238.0M10.0,-225.6L-2.8,-226.8" stroke="#ffffff" stroke-width="5"/>
<path d="M30.1,-196.0L16.6,-215.9M23.3,-205.9L27.0,-218.6M23.3,-205.9L10.2,-207.3" stroke="#ffffff" stroke-width="5"/>
<path d="M43.6,-175.8L30.1,-196.0M36.8,-185.9L40.6,-198.7M36.8,-185.9L23.5,-187.4" stroke="#ffffff" stroke-width="5"/>
<path d="M57.2,-155.1L43.6,-175.8M50.4,-165.5L54.3,-178.5M50.4,-165.5L36.9,-167.0" stroke="#ffffff" stroke-width="5"/>
<path d="M70.8,-134.2L57.2,-155.1M64.0,-144.7L68.0,-157.8M64.0,-144.7L50.4,-146.3" stroke="#ffffff" stroke-width="5"/>
<path d="M84.5,-113.1L70.8,-134.2M77.7,-123.7L81.8,-136.9M77.7,-123.7L63.9,-125.4" stroke="#ffffff" stroke-width="5"/>
<path d="M98.1,-91.7L84.5,-113.1M91.3,-102.4L95.5,-115.7M91.3,-102.4L77.5,-104.2" stroke="#ffffff" stroke-width="5"/>
<path d="M111.7,-70.3L98.1,-91.7M104.9,-81.0L109.2,-94.3M104.9,-81.0L91.1,-82.9" stroke="#ffffff" stroke-width="5"/>
<path d="M111.7,-70.3L124.5,-63.3M111.7,-70.3L123.8,-77.9M111.7,-70.3L111.0,-84.8M111.7,-70.3L98.9,-77.2M111.7,-70.3L99.6,-62.6M111.7,-70.3L112.4,-55.7" stroke="#ffffff" stroke-width="6"/>
<path d="M111.7,-70.3L125.2,-48.8M118.5,-59.5L114.1,-46.2M118.5,-59.5L132.3,-57.6" stroke="#ffffff" stroke-width="5"/>
<path d="M125.2,-48.8L138.5,-27.2M131.9,-38.0L127.5,-24.8M131.9,-38.0L145.6,-36.0" stroke="#ffffff" stroke-width="5"/>
<path d="M138.5,-27.2L151.7,-5.8M145.1,-16.5L140.7,-3.4M145.1,-16.5L158.8,-14.5" stroke="#ffffff" stroke-width="5"/>
<path d="M151.7,-5.8L164.6,15.6M158.1,4.9L153.7,17.9M158.1,4.9L171.7,7.0" stroke="#ffffff" stroke-width="5"/>
<path d="M164.6,15.6L177.3,36.8M171.0,26.2L166.5,39.0M171.0,26.2L184.4,28.3" stroke="#ffffff" stroke-width="5"/>
<path d="M177.3,36.8L189.7,57.7M183.5,47.3L179.1,59.9M183.5,47.3L196.7,49.4" stroke="#ffffff" stroke-width="5"/>
<path d="M189.7,57.7L201.8,78.4M195.8,68.1L191.3,80.5M195.8,68.1L208.7,70.3" stroke="#ffffff" stroke-width="5"/>
<path d="M201.8,78.4L213.5,98.8M207.7,88.6L203.3,100.7M207.7,88.6L220.4,90.8" stroke="#ffffff" stroke-width="5"/>
<path d="M213.5,98.8L224.9,118.7M219.2,108.7L214.8,120.6M219.2,108.7L231.6,111.0" stroke="#ffffff" stroke-width="5"/>
<path d="M224.9,118.7L235.8,138.2M230.4,128.4L226.0,139.9M230.4,128.4L242.4,130.7" stroke="#ffffff" stroke-width="5"/>
<path d="M235.8,138.2L246.3,157.1M241.1,147.7L236.8,158.8M241.1,147.7L252.8,149.9" stroke="#ffffff" stroke-width="5"/>
<path d="M246.3,157.1L256.3,175.6M251.3,166.4L247.1,177.1M251.3,166.4L262.6,168.7" stroke="#ffffff" stroke-width="5"/>
<path d="M256.3,175.6L265.8,193.4M261.1,184.5L256.9,194.8M261.1,184.5L271.9,186.8" stroke="#ffffff" stroke-width="5"/>
<path d="M265.8,193.4L274.8,210.5M270.3,202.0L266.2,211.8M270.3,202.0L280.7,204.3" stroke="#ffffff" stroke-width="5"/>
<path d="M274.8,210.5L283.2,227.0M279.0,218.8L275.0,228.1M279.0,218.8L288.9,221.1" stroke="#ffffff" stroke-width="5"/>
<path d="M283.2,227.0L291.0,242.7M287.1,234.9L283.2,243.7M287.1,234.9L296.5,237.1" stroke="#ffffff" stroke-width="5"/>
<path d="M-82.1,-353.5L-70.6,-369.3M-76.3,-361.4L-65.6,-362.1M-76.3,-361.4L-78.9,-371.8" stroke="#c9eeff" stroke-width="2.6"/>
<path d="M-47.3,-307.1L-35.9,-324.7M-41.6,-315.9L-30.1,-317.3M-41.6,-315.9L-45.0,-326.9" stroke="#c9eeff" stroke-width="2.6"/>
<path d="M-9.7,-254.1L1.7,-273.3M-4.0,-263.7L8.2,-265.7M-4.0,-263.7L-8.0,-275.3" stroke="#c9eeff" stroke-width="2.6"/>
<path d="M30.1,-196.0L41.4,-216.5M35.7,-206.3L48.4,-208.7M35.7,-206.3L31.1,-218.3" stroke="#c9eeff" stroke-width="2.6"/>
<path d="M70.8,-134.2L82.2,-155.7M76.5,-145.0L89.5,-147.8M76.5,-145.0L71.5,-157.3" stroke="#c9eeff" stroke-width="2.6"/>
<path d="M111.7,-70.3L123.0,-92.3M117.4,-81.3L130.6,-84.3M117.4,-81.3L112.1,-93.9" stroke="#ffffff" stroke-width="5"/>
<path d="M111.7,-70.3L136.5,-70.9M124.1,-70.6L133.1,-60.4M124.1,-70.6L132.6,-81.3" stroke="#ffffff" stroke-width="5"/>
<path d="M151.7,-5.8L175.9,-6.7M163.8,-6.2L172.7,3.7M163.8,-6.2L172.0,-16.8" stroke="#c9eeff" stroke-width="2.6"/>
<path d="M189.7,57.7L213.1,56.4M201.4,57.1L210.3,66.4M201.4,57.1L209.1,46.7" stroke="#c9eeff" stroke-width="2.6"/>
<path d="M224.9,118.7L247.1,116.7M236.0,117.7L244.7,126.4M236.0,117.7L243.1,107.6" stroke="#c9eeff" stroke-width="2.6"/>
<path d="M268.7,114.7L257.6,136.0M263.2,125.3L250.3,128.2M263.2,125.3L268.2,137.5" stroke="#ffffff" stroke-width="5"/>
<path d="M256.3,175.6L277.2,172.9M266.7,174.2L275.3,182.0M266.7,174.2L273.0,164.5" stroke="#c9eeff" stroke-width="2.6"/>
<path d="M297.3,170.0L286.1,190.4M291.7,180.2L279.2,182.7M291.7,180.2L296.4,192.1" stroke="#ffffff" stroke-width="5"/>
<path d="M1.7,-273.3L12.9,-291.9M7.3,-282.6L19.1,-284.5M7.3,-282.6L3.5,-293.9" stroke="#c9eeff" stroke-width="2.6"/>
<path d="M41.4,-216.5L52.5,-236.5M47.0,-226.5L59.3,-228.8M47.0,-226.5L42.5,-238.2" stroke="#c9eeff" stroke-width="2.6"/>
<path d="M82.2,-155.7L93.2,-176.7M87.7,-166.2L100.5,-168.9M87.7,-166.2L82.8,-178.3" stroke="#c9eeff" stroke-width="2.6"/>
<path d="M123.0,-92.3L134.1,-114.1M128.5,-103.2L141.6,-106.2M128.5,-103.2L123.3,-115.5" stroke="#ffffff" stroke-width="5"/>
<path d="M136.5,-70.9L160.8,-71.5M148.7,-71.2L157.5,-61.1M148.7,-71.2L157.0,-81.7" stroke="#ffffff" stroke-width="5"/>
<path d="M175.9,-6.7L199.6,-7.6M187.8,-7.1L196.5,2.5M187.8,-7.1L195.8,-17.5" stroke="#c9eeff" stroke-width="2.6"/>
<path d="M213.1,56.4L235.9,55.0M224.5,55.7L233.2,64.8M224.5,55.7L232.0,45.6" stroke="#c9eeff" stroke-width="2.6"/>
<path d="M279.5,93.3L258.2,95.2M268.9,94.2L260.6,85.9M268.9,94.2L262.1,103.9" stroke="#c9f3e1" stroke-width="2.6"/>
<path d="M279.5,93.3L268.7,114.7M274.1,104.0L261.3,107.0M274.1,104.0L279.3,116.1" stroke="#ffffff" stroke-width="5"/>
<path d="M308.1,149.5L297.3,170.0M302.7,159.7L290.2,162.4M302.7,159.7L307.5,171.6" stroke="#ffffff" stroke-width="5"/>
<path d="M297.3,170.0L305.7,187.3M301.5,178.7L297.2,188.3M301.5,178.7L311.7,181.2" stroke="#dfe5ff" stroke-width="2.6"/>
<path d="M305.7,187.3L313.5,203.9M309.6,195.6L305.4,204.7M309.6,195.6L319.4,198.1" stroke="#dfe5ff" stroke-width="2.6"/>
<path d="M12.9,-291.9L23.9,-309.8M18.4,-300.8L29.8,-302.5M18.4,-300.8L14.8,-311.8" stroke="#c9eeff" stroke-width="2.6"/>
<path d="M52.5,-236.5L63.4,-255.8M58.0,-246.1L70.0,-248.4M58.0,-246.1L53.7,-257.6" stroke="#c9eeff" stroke-width="2.6"/>
<path d="M93.2,-176.7L104.1,-197.2M98.7,-187.0L111.1,-189.6M98.7,-187.0L93.8,-198.8" stroke="#c9eeff" stroke-width="2.6"/>
<path d="M144.9,-135.4L131.3,-156.3M138.1,-145.9L142.1,-158.9M138.1,-145.9L124.5,-147.5" stroke="#c9eeff" stroke-width="2.6"/>
<path d="M134.1,-114.1L144.9,-135.4M139.5,-124.7L152.3,-127.7M139.5,-124.7L134.3,-136.8" stroke="#ffffff" stroke-width="5"/>
<path d="M160.8,-71.5L184.8,-72.0M172.8,-71.7L181.5,-61.8M172.8,-71.7L181.1,-82.0" stroke="#ffffff" stroke-width="5"/>
<path d="M184.8,-72.0L197.7,-50.7M191.3,-61.4L186.9,-48.4M191.3,-61.4L204.8,-59.3" stroke="#c9eeff" stroke-width="2.6"/>
<path d="M197.7,-50.7L210.4,-29.6M204.1,-40.1L199.6,-27.3M204.1,-40.1L217.5,-38.0" stroke="#c9eeff" stroke-width="2.6"/>
<path d="M210.4,-29.6L222.8,-8.5M216.6,-19.0L212.1,-6.3M216.6,-19.0L229.9,-16.8" stroke="#c9eeff" stroke-width="2.6"/>
<path d="M235.9,55.0L258.1,53.5M247.0,54.3L255.4,63.1M247.0,54.3L254.2,44.4" stroke="#c9eeff" stroke-width="2.6"/>
<path d="M290.1,71.9L279.5,93.3M284.8,82.6L272.1,85.7M284.8,82.6L290.1,94.6" stroke="#ffffff" stroke-width="5"/>
<path d="M318.7,128.8L308.1,149.5M313.4,139.1L300.9,142.0M313.4,139.1L318.4,150.9" stroke="#ffffff" stroke-width="5"/>
<path d="M23.9,-309.8L34.6,-326.9M29.2,-318.3L40.2,-319.9M29.2,-318.3L25.8,-328.9" stroke="#c9eeff" stroke-width="2.6"/>
<path d="M63.4,-255.8L74.0,-274.5M68.7,-265.2L80.4,-267.3M68.7,-265.2L64.6,-276.3" stroke="#c9eeff" stroke-width="2.6"/>
<path d="M114.6,-217.2L101.0,-236.8M107.8,-227.0L111.3,-239.6M107.8,-227.0L94.8,-228.2" stroke="#ffffff" stroke-width="5"/>
<path d="M144.9,-135.4L155.4,-156.4M150.1,-145.9L162.7,-148.9M150.1,-145.9L145.0,-157.7" stroke="#ffffff" stroke-width="5"/>
<path d="M144.9,-135.4L168.8,-135.6M156.8,-135.5L165.4,-125.4M156.8,-135.5L165.3,-145.6" stroke="#c9eeff" stroke-width="2.6"/>
<path d="M184.8,-72.0L195.3,-93.5M190.0,-82.8L202.8,-85.9M190.0,-82.8L184.7,-94.8" stroke="#c9eeff" stroke-width="2.6"/>
<path d="M184.8,-72.0L208.2,-72.4M196.5,-72.2L204.9,-62.5M196.5,-72.2L204.6,-82.2" stroke="#ffffff" stroke-width="5"/>
<path d="M289.7,30.6L268.6,31.9M279.1,31.3L271.1,22.8M279.1,31.3L272.2,40.6" stroke="#c9f3e1" stroke-width="2.6"/>
<path d="M300.2,50.6L290.1,71.9M295.2,61.3L282.6,64.5M295.2,61.3L300.5,73.1" stroke="#ffffff" stroke-width="5"/>
<path d="M328.9,108.0L309.7,110.3M319.3,109.2L311.5,101.9M319.3,109.2L313.4,118.1" stroke="#dfe5ff" stroke-width="2.6"/>
<path d="M328.9,108.0L318.7,128.8M323.8,118.4L311.4,121.4M323.8,118.4L328.9,130.0" stroke="#ffffff" stroke-width="5"/>
<path d="M34.6,-326.9L44.9,-343.2M39.8,-335.1L50.3,-336.5M39.8,-335.1L36.5,-345.2" stroke="#c9eeff" stroke-width="2.6"/>
<path d="M74.0,-274.5L84.3,-292.6M79.2,-283.5L90.4,-285.6M79.2,-283.5L75.2,-294.3" stroke="#c9eeff" stroke-width="2.6"/>
<path d="M155.4,-156.4L165.6,-176.8M160.5,-166.6L172.7,-169.5M160.5,-166.6L155.5,-178.1" stroke="#ffffff" stroke-width="5"/>
<path d="M195.3,-93.5L205.4,-114.7M200.3,-104.1L212.9,-107.3M200.3,-104.1L195.0,-115.9" stroke="#c9eeff" stroke-width="2.6"/>
<path d="M208.2,-72.4L231.1,-72.7M219.6,-72.6L227.8,-63.1M219.6,-72.6L227.6,-82.3" stroke="#ffffff" stroke-width="5"/>
<path d="M310.1,29.4L289.7,30.6M299.9,30.0L292.2,21.9M299.9,30.0L293.2,39.0" stroke="#c9f3e1" stroke-width="2.6"/>
<path d="M310.1,29.4L300.2,50.6M305.1,40.0L292.7,43.3M305.1,40.0L310.6,51.6" stroke="#ffffff" stroke-width="5"/>
<path d="M338.7,87.3L328.9,108.0M333.8,97.7L321.6,100.8M333.8,97.7L339.1,109.1" stroke="#ffffff" stroke-width="5"/>
<path d="M328.9,108.0L337.3,126.2M333.1,117.1L328.4,127.1M333.1,117.1L343.8,120.0" stroke="#dfe5ff" stroke-width="2.6"/>
<path d="M337.3,126.2L345.2,143.8M341.3,135.0L336.7,144.5M341.3,135.0L351.5,137.9" stroke="#dfe5ff" stroke-width="2.6"/>
<path d="M345.2,143.8L352.5,160.8M348.9,152.3L344.3,161.4M348.9,152.3L358.6,155.2" stroke="#dfe5ff" stroke-width="2.6"/>
<path d="M44.9,-343.2L55.0,-358.7M50.0,-351.0L60.1,-352.2M50.0,-351.0L47.0,-360.7" stroke="#c9eeff" stroke-width="2.6"/>
<path d="M121.2,-274.1L107.7,-292.2M114.5,-283.1L117.3,-295.3M114.5,-283.1L102.0,-283.9" stroke="#c9eeff" stroke-width="2.6"/>
<path d="M134.8,-255.4L121.2,-274.1M128.0,-264.7L131.1,-277.0M128.0,-264.7L115.3,-265.6" stroke="#c9eeff" stroke-width="2.6"/>
<path d="M148.3,-236.2L134.8,-255.4M141.6,-245.8L144.8,-258.3M141.6,-245.8L128.7,-246.8" stroke="#c9eeff" stroke-width="2.6"/>
<path d="M161.9,-216.6L148.3,-236.2M155.1,-226.4L158.6,-239.1M155.1,-226.4L142.1,-227.6" stroke="#c9eeff" stroke-width="2.6"/>
<path d="M175.4,-196.7L161.9,-216.6M168.7,-206.7L172.3,-219.4M168.7,-206.7L155.5,-208.0" stroke="#c9eeff" stroke-width="2.6"/>
<path d="M165.6,-176.8L175.4,-196.7M170.5,-186.8L182.4,-189.7M170.5,-186.8L165.6,-198.0" stroke="#ffffff" stroke-width="5"/>
<path d="M205.4,-114.7L215.2,-135.4M210.3,-125.1L222.5,-128.3M210.3,-125.1L205.1,-136.5" stroke="#c9eeff" stroke-width="2.6"/>
<path d="M231.1,-72.7L253.3,-73.0M242.2,-72.9L250.1,-63.6M242.2,-72.9L249.9,-82.3" stroke="#ffffff" stroke-width="5"/>
<path d="M253.3,-73.0L265.4,-52.2M259.3,-62.6L254.8,-50.1M259.3,-62.6L272.4,-60.3" stroke="#c9eeff" stroke-width="2.6"/>
<path d="M265.4,-52.2L277.1,-31.5M271.3,-41.8L266.7,-29.6M271.3,-41.8L284.1,-39.5" stroke="#c9eeff" stroke-width="2.6"/>
<path d="M319.5,8.3L310.1,29.4M314.8,18.9L302.6,22.3M314.8,18.9L320.3,30.3" stroke="#ffffff" stroke-width="5"/>
<path d="M348.2,66.6L338.7,87.3M343.5,76.9L331.4,80.3M343.5,76.9L348.8,88.2" stroke="#ffffff" stroke-width="5"/>
<path d="M55.0,-358.7L64.7,-373.4M59.8,-366.1L69.4,-367.1M59.8,-366.1L57.1,-375.3" stroke="#c9eeff" stroke-width="2.6"/>
<path d="M175.4,-196.7L184.9,-216.0M180.1,-206.4L191.6,-209.2M180.1,-206.4L175.3,-217.2" stroke="#ffffff" stroke-width="5"/>
<path d="M220.6,-195.4L198.3,-196.2M209.4,-195.8L201.8,-205.5M209.4,-195.8L201.2,-186.7" stroke="#ffffff" stroke-width="5"/>
<path d="M220.6,-195.4L211.5,-176.0M216.1,-185.7L204.7,-182.7M216.1,-185.7L221.0,-175.1" stroke="#c9f3e1" stroke-width="2.6"/>
<path d="M253.3,-73.0L262.7,-93.8M258.0,-83.4L270.1,-86.8M258.0,-83.4L252.5,-94.7" stroke="#c9eeff" stroke-width="2.6"/>
<path d="M253.3,-73.0L274.8,-73.2M264.0,-73.1L271.7,-64.1M264.0,-73.1L271.6,-82.2" stroke="#ffffff" stroke-width="5"/>
<path d="M317.9,-32.6L297.9,-32.1M307.9,-32.3L300.7,-40.5M307.9,-32.3L301.1,-23.7" stroke="#c9f3e1" stroke-width="2.6"/>
<path d="M328.5,-12.5L319.5,8.3M324.0,-2.1L312.0,1.5M324.0,-2.1L329.6,9.1" stroke="#ffffff" stroke-width="5"/>
<path d="M357.2,46.0L339.1,47.5M348.2,46.8L341.1,39.7M348.2,46.8L342.4,54.9" stroke="#dfe5ff" stroke-width="2.6"/>
<path d="M357.2,46.0L348.2,66.6M352.7,56.3L340.8,59.8M352.7,56.3L358.2,67.4" stroke="#ffffff" stroke-width="5"/>
<path d="M184.9,-216.0L193.9,-234.7M189.4,-225.4L200.5,-228.2M189.4,-225.4L184.7,-235.8" stroke="#ffffff" stroke-width="5"/>
<path d="M229.2,-214.2L207.3,-215.2M218.2,-214.7L210.9,-224.3M218.2,-214.7L210.1,-205.9" stroke="#ffffff" stroke-width="5"/>
<path d="M242.2,-194.5L220.6,-195.4M231.4,-195.0L224.1,-204.4M231.4,-195.0L223.4,-186.2" stroke="#ffffff" stroke-width="5"/>
<path d="M262.7,-93.8L271.7,-114.3M267.2,-104.0L278.9,-107.5M267.2,-104.0L261.7,-115.0" stroke="#c9eeff" stroke-width="2.6"/>
<path d="M274.8,-73.2L295.5,-73.2M285.2,-73.2L292.5,-64.5M285.2,-73.2L292.5,-82.0" stroke="#ffffff" stroke-width="5"/>
<path d="M337.0,-33.0L317.9,-32.6M327.5,-32.8L320.5,-40.7M327.5,-32.8L320.9,-24.6" stroke="#c9f3e1" stroke-width="2.6"/>
<path d="M337.0,-33.0L328.5,-12.5M332.8,-22.8L321.1,-19.1M332.8,-22.8L338.4,-11.9" stroke="#ffffff" stroke-width="5"/>
<path d="M365.8,25.6L357.2,46.0M361.5,35.8L349.9,39.4M361.5,35.8L367.1,46.6" stroke="#ffffff" stroke-width="5"/>
<path d="M357.2,46.0L365.7,64.7M361.5,55.4L356.6,65.6M361.5,55.4L372.4,58.4" stroke="#dfe5ff" stroke-width="2.6"/>
<path d="M148.7,-324.3L135.3,-340.9M142.0,-332.6L144.2,-344.1M142.0,-332.6L130.3,-332.8" stroke="#c9eeff" stroke-width="2.6"/>
<path d="M162.1,-307.2L148.7,-324.3M155.4,-315.8L157.9,-327.5M155.4,-315.8L143.4,-316.2" stroke="#c9eeff" stroke-width="2.6"/>
<path d="M175.6,-289.5L162.1,-307.2M168.9,-298.4L171.6,-310.3M168.9,-298.4L156.7,-299.0" stroke="#c9eeff" stroke-width="2.6"/>
<path d="M189.1,-271.4L175.6,-289.5M182.4,-280.4L185.3,-292.6M182.4,-280.4L169.9,-281.2" stroke="#c9eeff" stroke-width="2.6"/>
<path d="M202.6,-252.7L189.1,-271.4M195.8,-262.0L199.0,-274.3M195.8,-262.0L183.2,-263.0" stroke="#c9eeff" stroke-width="2.6"/>
<path d="M193.9,-234.7L202.6,-252.7M198.2,-243.7L208.9,-246.4M198.2,-243.7L193.7,-253.7" stroke="#ffffff" stroke-width="5"/>
<path d="M250.4,-213.0L229.2,-214.2M239.8,-213.6L232.8,-223.0M239.8,-213.6L231.8,-205.1" stroke="#ffffff" stroke-width="5"/>
<path d="M263.2,-193.4L242.2,-194.5M252.7,-194.0L245.8,-203.2M252.7,-194.0L244.9,-185.5" stroke="#ffffff" stroke-width="5"/>
<path d="M271.7,-114.3L280.2,-134.2M275.9,-124.2L287.4,-127.7M275.9,-124.2L270.6,-134.9" stroke="#c9eeff" stroke-width="2.6"/>
<path d="M295.5,-73.2L315.5,-73.2M305.5,-73.2L312.6,-64.8M305.5,-73.2L312.6,-81.6" stroke="#ffffff" stroke-width="5"/>
<path d="M345.1,-53.2L337.0,-33.0M341.1,-43.1L329.7,-39.4M341.1,-43.1L346.7,-32.6" stroke="#ffffff" stroke-width="5"/>
<path d="M364.8,-13.9L347.1,-13.2M356.0,-13.5L349.4,-20.8M356.0,-13.5L350.0,-5.8" stroke="#ffffff" stroke-width="5"/>
<path d="M373.9,5.4L365.8,25.6M369.9,15.5L358.5,19.2M369.9,15.5L375.5,26.0" stroke="#ffffff" stroke-width="5"/>
<path d="M202.6,-252.7L210.7,-269.9M206.7,-261.3L216.8,-264.0M206.7,-261.3L202.3,-270.9" stroke="#ffffff" stroke-width="5"/>
<path d="M250.4,-213.0L237.3,-232.3M243.8,-222.7L247.4,-235.0M243.8,-222.7L231.1,-224.0" stroke="#c2f2fa" stroke-width="2.6"/>
<path d="M270.9,-211.6L250.4,-213.0M260.6,-212.3L254.0,-221.4M260.6,-212.3L252.8,-204.2" stroke="#ffffff" stroke-width="5"/>
<path d="M283.5,-192.1L263.2,-193.4M273.4,-192.8L266.8,-201.8M273.4,-192.8L265.7,-184.7" stroke="#ffffff" stroke-width="5"/>
<path d="M280.2,-134.2L288.3,-153.6M284.2,-143.9L295.3,-147.4M284.2,-143.9L278.9,-154.2" stroke="#c9eeff" stroke-width="2.6"/>
<path d="M315.5,-73.2L323.5,-93.2M319.5,-83.2L330.8,-86.9M319.5,-83.2L313.9,-93.7" stroke="#c9eeff" stroke-width="2.6"/>
<path d="M352.7,-73.0L345.1,-53.2M348.9,-63.1L337.9,-59.3M348.9,-63.1L354.6,-52.9" stroke="#ffffff" stroke-width="5"/>
<path d="M381.6,-14.5L364.8,-13.9M373.2,-14.2L367.0,-21.0M373.2,-14.2L367.6,-6.9" stroke="#ffffff" stroke-width="5"/>
<path d="M381.6,-14.5L373.9,5.4M377.7,-4.6L366.7,-0.7M377.7,-4.6L383.4,5.7" stroke="#ffffff" stroke-width="5"/>
<path d="M210.7,-269.9L218.5,-286.4M214.6,-278.1L224.3,-280.7M214.6,-278.1L210.4,-287.2" stroke="#ffffff" stroke-width="5"/>
<path d="M290.6,-209.9L270.9,-211.6M280.7,-210.8L274.4,-219.7M280.7,-210.8L273.1,-203.0" stroke="#ffffff" stroke-width="5"/>
<path d="M303.0,-190.6L283.5,-192.1M293.2,-191.4L287.0,-200.1M293.2,-191.4L285.7,-183.7" stroke="#ffffff" stroke-width="5"/>
<path d="M288.3,-153.6L295.9,-172.4M292.1,-163.0L302.7,-166.5M292.1,-163.0L286.8,-172.9" stroke="#c9eeff" stroke-width="2.6"/>
<path d="M323.5,-93.2L331.1,-112.8M327.3,-103.0L338.2,-106.7M327.3,-103.0L321.8,-113.1" stroke="#c9eeff" stroke-width="2.6"/>
<path d="M359.8,-92.3L342.1,-92.8M350.9,-92.6L344.9,-100.2M350.9,-92.6L344.5,-85.3" stroke="#ffffff" stroke-width="5"/>
<path d="M359.8,-92.3L352.7,-73.0M356.2,-82.7L345.6,-78.8M356.2,-82.7L361.9,-72.9" stroke="#ffffff" stroke-width="5"/>
<path d="M372.4,-33.8L362.8,-53.3M367.6,-43.5L372.5,-54.5M367.6,-43.5L356.0,-46.4" stroke="#ffffff" stroke-width="5"/>
<path d="M381.6,-14.5L372.4,-33.8M377.0,-24.1L381.9,-34.8M377.0,-24.1L365.7,-27.1" stroke="#ffffff" stroke-width="5"/>
<path d="M381.6,-14.5L389.7,-8.4M381.6,-14.5L389.3,-21.2M381.6,-14.5L381.0,-27.5M381.6,-14.5L373.1,-20.7M381.6,-14.5L373.6,-7.7M381.6,-14.5L382.0,-1.5" stroke="#ffffff" stroke-width="6"/>
<path d="M212.3,-319.1L223.5,-312.7M212.3,-319.1L221.3,-323.1M212.3,-319.1L210.2,-329.4M212.3,-319.1L201.0,-325.4M212.3,-319.1L203.1,-314.8M212.3,-319.1L214.4,-308.4" stroke="#ffc062" stroke-width="3"/>
<path d="M218.5,-286.4L225.7,-302.0M222.1,-294.2L231.2,-296.6M222.1,-294.2L218.0,-302.7" stroke="#ffffff" stroke-width="5"/>
<path d="M271.7,-264.1L252.1,-266.3M261.9,-265.2L255.9,-274.3M261.9,-265.2L254.1,-257.7" stroke="#c2f2fa" stroke-width="2.6"/>
<path d="M309.5,-208.1L290.6,-209.9M300.0,-209.0L294.1,-217.6M300.0,-209.0L292.6,-201.7" stroke="#ffffff" stroke-width="5"/>
<path d="M321.6,-188.9L303.0,-190.6M312.3,-189.8L306.4,-198.2M312.3,-189.8L305.0,-182.5" stroke="#ffffff" stroke-width="5"/>
<path d="M326.8,-151.5L315.0,-171.1M320.9,-161.3L325.0,-173.2M320.9,-161.3L308.5,-163.3" stroke="#ffffff" stroke-width="5"/>
<path d="M338.2,-131.7L326.8,-151.5M332.5,-141.6L336.8,-153.4M332.5,-141.6L320.2,-143.8" stroke="#ffffff" stroke-width="5"/>
<path d="M349.2,-112.0L338.2,-131.7M343.7,-121.9L348.1,-133.5M343.7,-121.9L331.5,-124.2" stroke="#ffffff" stroke-width="5"/>
<path d="M359.8,-92.3L349.2,-112.0M354.5,-102.2L359.0,-113.6M354.5,-102.2L342.4,-104.7" stroke="#ffffff" stroke-width="5"/>
<path d="M359.8,-92.3L368.8,-85.6M359.8,-92.3L367.6,-98.4M359.8,-92.3L358.5,-105.2M359.8,-92.3L350.5,-99.1M359.8,-92.3L351.6,-86.1M359.8,-92.3L360.9,-79.4" stroke="#ffffff" stroke-width="6"/>
<path d="M359.8,-92.3L369.9,-72.7M364.8,-82.5L360.2,-71.3M364.8,-82.5L376.7,-79.9" stroke="#ffffff" stroke-width="5"/>
<path d="M219.0,-333.2L230.0,-326.9M219.0,-333.2L227.7,-336.8M219.0,-333.2L216.7,-343.0M219.0,-333.2L207.9,-339.4M219.0,-333.2L210.2,-329.4M219.0,-333.2L221.3,-323.1" stroke="#ffc062" stroke-width="3"/>
<path d="M284.5,-245.8L271.7,-264.1M278.1,-254.9L281.3,-266.8M278.1,-254.9L265.9,-256.0" stroke="#ffffff" stroke-width="5"/>
<path d="M297.1,-227.1L284.5,-245.8M290.8,-236.4L294.3,-248.3M290.8,-236.4L278.5,-237.7" stroke="#ffffff" stroke-width="5"/>
<path d="M309.5,-208.1L297.1,-227.1M303.3,-217.6L306.9,-229.5M303.3,-217.6L291.0,-219.1" stroke="#ffffff" stroke-width="5"/>
<path d="M309.5,-208.1L319.6,-201.1M309.5,-208.1L317.6,-213.1M309.5,-208.1L307.5,-220.1M309.5,-208.1L299.2,-215.1M309.5,-208.1L301.1,-203.0M309.5,-208.1L311.4,-195.9" stroke="#ffffff" stroke-width="6"/>
<path d="M339.3,-187.1L321.6,-188.9M330.4,-188.0L324.9,-196.1M330.4,-188.0L323.4,-181.2" stroke="#ffffff" stroke-width="5"/>
<path d="M350.6,-167.9L344.7,-150.2M347.7,-159.0L338.1,-155.3M347.7,-159.0L353.1,-150.2" stroke="#ffffff" stroke-width="5"/>
<path d="M359.8,-92.3L366.3,-111.2M363.0,-101.7L373.3,-105.7M363.0,-101.7L357.4,-111.1" stroke="#ffffff" stroke-width="5"/>
<path d="M359.8,-92.3L376.4,-91.7M368.1,-92.0L373.7,-84.8M368.1,-92.0L374.2,-98.8" stroke="#ffffff" stroke-width="5"/>
</g>
<circle r="408" fill="url(#dome)" stroke="#674324" stroke-width="14"/>
<g font-family="Georgia, DejaVu Serif, serif" font-size="34" font-weight="bold" text-anchor="middle" fill="#332112">
<text y="-432" transform="rotate(-38)">G</text><text y="-432" transform="rotate(-34)">A</text><text y="-432" transform="rotate(-30)">R</text><text y="-432" transform="rotate(-26)">D</text><text y="-432" transform="rotate(-22)">E</text><text y="-432" transform="rotate(-18)">N</text><text y="-432" transform="rotate(-14)"> </text><text y="-432" transform="rotate(-10)">2</text><text y="-432" transform="rotate(-6)"> </text><text y="-432" transform="rotate(-2)">·</text><text y="-432" transform="rotate(2)"> </text><text y="-432" transform="rotate(6)">N</text><text y="-432" transform="rotate(10)">E</text><text y="-432" transform="rotate(14)">A</text><text y="-432" transform="rotate(18)">R</text><text y="-432" transform="rotate(22)"> </text><text y="-432" transform="rotate(26)">P</text><text y="-432" transform="rotate(30)">O</text><text y="-432" transform="rotate(34)">S</text><text y="-432" transform="rotate(38)">T</text>
<text y="456" transform="rotate(52)">4</text><text y="456" transform="rotate(48)"> </text><text y="456" transform="rotate(44)">C</text><text y="456" transform="rotate(40)">R</text><text y="456" transform="rotate(36)">Y</text><text y="456" transform="rotate(32)">S</text><text y="456" transform="rotate(28)">T</text><text y="456" transform="rotate(24)">A</text><text y="456" transform="rotate(20)">L</text><text y="456" transform="rotate(16)">S</text><text y="456" transform="rotate(12)">,</text><text y="456" transform="rotate(8)"> </text><text y="456" transform="rotate(4)">6</text><text y="456" transform="rotate(0)">4</text><text y="456" transform="rotate(-4)">%</text><text y="456" transform="rotate(-8)"> </text><text y="456" transform="rotate(-12)">F</text><text y="456" transform="rotate(-16)">R</text><text y="456" transform="rotate(-20)">O</text><text y="456" transform="rotate(-24)">S</text><text y="456" transform="rotate(-28)">T</text><text y="456" transform="rotate(-32)">,</text><text y="456" transform="rotate(-36)"> </text><text y="456" transform="rotate(-40)">2</text><text y="456" transform="rotate(-44)">1</text><text y="456" transform="rotate(-48)"> </text><text y="456" transform="rotate(-52)">S</text></g>
</svg>
