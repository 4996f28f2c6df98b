<?xml version="1.0" encoding="UTF-8"?>
<!-- A made-up recording. Nobody should walk by it. -->
<gpx version="1.1" creator="hike-cards" xmlns="http://www.topografix.com/GPX/1/1">
<wpt lat="42.53074" lon="44.80269"><name>Chaukhi Pass</name></wpt>
<trk><name>Juta to Chaukhi Pass</name><trkseg>
<trkpt lat="42.57902" lon="44.74503"><ele>2150.1</ele><time>2026-07-12T05:30:00Z</time></trkpt>
<trkpt lat="42.57870" lon="44.74536"><ele>2157.2</ele><time>2026-07-12T05:30:53Z</time></trkpt>
<trkpt lat="42.57836" lon="44.74565"><ele>2165.2</ele><time>2026-07-12T05:31:48Z</time></trkpt>
<trkpt lat="42.57796" lon="44.74586"><ele>2172.6</ele><time>2026-07-12T05:32:43Z</time></trkpt>
<trkpt lat="42.57758" lon="44.74603"><ele>2181.7</ele><time>2026-07-12T05:33:38Z</time></trkpt>
<trkpt lat="42.57717" lon="44.74605"><ele>2189.7</ele><time>2026-07-12T05:34:27Z</time></trkpt>
<trkpt lat="42.57678" lon="44.74616"><ele>2201.8</ele><time>2026-07-12T05:35:19Z</time></trkpt>
<trkpt lat="42.57639" lon="44.74626"><ele>2211.9</ele><time>2026-07-12T05:36:12Z</time></trkpt>
<trkpt lat="42.57600" lon="44.74644"><ele>2222.5</ele><time>2026-07-12T05:37:03Z</time></trkpt>
<trkpt lat="42.57563" lon="44.74661"><ele>2232.5</ele><time>2026-07-12T05:37:59Z</time></trkpt>
<trkpt lat="42.57529" lon="44.74684"><ele>2245.5</ele><time>2026-07-12T05:38:49Z</time></trkpt>
<trkpt lat="42.57492" lon="44.74705"><ele>2251.8</ele><time>2026-07-12T05:39:44Z</time></trkpt>
<trkpt lat="42.57454" lon="44.74723"><ele>2264.2</ele><time>2026-07-12T05:40:36Z</time></trkpt>
<trkpt lat="42.57416" lon="44.74740"><ele>2274.8</ele><time>2026-07-12T05:41:32Z</time></trkpt>
<trkpt lat="42.57376" lon="44.74748"><ele>2288.0</ele><time>2026-07-12T05:42:26Z</time></trkpt>
<trkpt lat="42.57333" lon="44.74744"><ele>2298.0</ele><time>2026-07-12T05:43:16Z</time></trkpt>
<trkpt lat="42.57291" lon="44.74739"><ele>2305.2</ele><time>2026-07-12T05:44:10Z</time></trkpt>
<trkpt lat="42.57251" lon="44.74725"><ele>2318.0</ele><time>2026-07-12T05:45:03Z</time></trkpt>
<trkpt lat="42.57214" lon="44.74714"><ele>2329.4</ele><time>2026-07-12T05:45:52Z</time></trkpt>
<trkpt lat="42.57174" lon="44.74706"><ele>2337.7</ele><time>2026-07-12T05:46:44Z</time></trkpt>
<trkpt lat="42.57133" lon="44.74700"><ele>2343.3</ele><time>2026-07-12T05:47:41Z</time></trkpt>
<trkpt lat="42.57092" lon="44.74709"><ele>2342.4</ele><time>2026-07-12T05:48:34Z</time></trkpt>
<trkpt lat="42.57053" lon="44.74727"><ele>2343.6</ele><time>2026-07-12T05:49:27Z</time></trkpt>
<trkpt lat="42.57016" lon="44.74753"><ele>2340.9</ele><time>2026-07-12T05:50:22Z</time></trkpt>
<trkpt lat="42.56984" lon="44.74779"><ele>2342.0</ele><time>2026-07-12T05:51:17Z</time></trkpt>
<trkpt lat="42.56951" lon="44.74815"><ele>2343.4</ele><time>2026-07-12T05:52:06Z</time></trkpt>
<trkpt lat="42.56917" lon="44.74848"><ele>2345.8</ele><time>2026-07-12T05:52:57Z</time></trkpt>
<trkpt lat="42.56887" lon="44.74879"><ele>2347.3</ele><time>2026-07-12T05:53:50Z</time></trkpt>
<trkpt lat="42.56854" lon="44.74909"><ele>2352.4</ele><time>2026-07-12T05:54:43Z</time></trkpt>
<trkpt lat="42.56821" lon="44.74938"><ele>2351.6</ele><time>2026-07-12T05:55:39Z</time></trkpt>
<trkpt lat="42.56784" lon="44.74968"><ele>2355.7</ele><time>2026-07-12T05:56:35Z</time></trkpt>
<trkpt lat="42.56747" lon="44.74996"><ele>2359.9</ele><time>2026-07-12T05:57:24Z</time></trkpt>
<trkpt lat="42.56715" lon="44.75026"><ele>2362.7</ele><time>2026-07-12T05:58:15Z</time></trkpt>
<trkpt lat="42.56684" lon="44.75058"><ele>2365.7</ele><time>2026-07-12T05:59:05Z</time></trkpt>
<trkpt lat="42.56658" lon="44.75098"><ele>2367.7</ele><time>2026-07-12T05:59:56Z</time></trkpt>
<trkpt lat="42.56641" lon="44.75145"><ele>2372.2</ele><time>2026-07-12T06:00:45Z</time></trkpt>
<trkpt lat="42.56632" lon="44.75201"><ele>2372.8</ele><time>2026-07-12T06:01:36Z</time></trkpt>
<trkpt lat="42.56625" lon="44.75255"><ele>2375.1</ele><time>2026-07-12T06:02:30Z</time></trkpt>
<trkpt lat="42.56625" lon="44.75313"><ele>2379.2</ele><time>2026-07-12T06:03:19Z</time></trkpt>
<trkpt lat="42.56627" lon="44.75365"><ele>2380.2</ele><time>2026-07-12T06:04:13Z</time></trkpt>
<trkpt lat="42.56625" lon="44.75417"><ele>2382.5</ele><time>2026-07-12T06:05:10Z</time></trkpt>
<trkpt lat="42.56622" lon="44.75471"><ele>2383.5</ele><time>2026-07-12T06:06:02Z</time></trkpt>
<trkpt lat="42.56613" lon="44.75526"><ele>2390.1</ele><time>2026-07-12T06:06:56Z</time></trkpt>
<trkpt lat="42.56598" lon="44.75580"><ele>2389.4</ele><time>2026-07-12T06:07:47Z</time></trkpt>
<trkpt lat="42.56582" lon="44.75628"><ele>2391.9</ele><time>2026-07-12T06:08:44Z</time></trkpt>
<trkpt lat="42.56565" lon="44.75682"><ele>2395.6</ele><time>2026-07-12T06:09:40Z</time></trkpt>
<trkpt lat="42.56547" lon="44.75732"><ele>2401.7</ele><time>2026-07-12T06:10:37Z</time></trkpt>
<trkpt lat="42.56531" lon="44.75781"><ele>2402.6</ele><time>2026-07-12T06:11:32Z</time></trkpt>
<trkpt lat="42.56524" lon="44.75838"><ele>2403.2</ele><time>2026-07-12T06:12:24Z</time></trkpt>
<trkpt lat="42.56520" lon="44.75891"><ele>2404.5</ele><time>2026-07-12T06:13:14Z</time></trkpt>
<trkpt lat="42.56518" lon="44.75950"><ele>2407.9</ele><time>2026-07-12T06:14:07Z</time></trkpt>
<trkpt lat="42.56519" lon="44.76001"><ele>2415.3</ele><time>2026-07-12T06:14:58Z</time></trkpt>
<trkpt lat="42.56518" lon="44.76057"><ele>2412.6</ele><time>2026-07-12T06:15:53Z</time></trkpt>
<trkpt lat="42.56511" lon="44.76109"><ele>2416.9</ele><time>2026-07-12T06:16:49Z</time></trkpt>
<trkpt lat="42.56496" lon="44.76163"><ele>2416.3</ele><time>2026-07-12T06:17:43Z</time></trkpt>
<trkpt lat="42.56483" lon="44.76214"><ele>2420.0</ele><time>2026-07-12T06:18:33Z</time></trkpt>
<trkpt lat="42.56458" lon="44.76253"><ele>2419.5</ele><time>2026-07-12T06:19:24Z</time></trkpt>
<trkpt lat="42.56427" lon="44.76289"><ele>2422.7</ele><time>2026-07-12T06:20:16Z</time></trkpt>
<trkpt lat="42.56397" lon="44.76318"><ele>2422.1</ele><time>2026-07-12T06:21:10Z</time></trkpt>
<trkpt lat="42.56362" lon="44.76346"><ele>2418.0</ele><time>2026-07-12T06:22:00Z</time></trkpt>
<trkpt lat="42.56327" lon="44.76367"><ele>2412.9</ele><time>2026-07-12T06:22:56Z</time></trkpt>
<trkpt lat="42.56292" lon="44.76394"><ele>2412.4</ele><time>2026-07-12T06:23:51Z</time></trkpt>
<trkpt lat="42.56258" lon="44.76426"><ele>2410.8</ele><time>2026-07-12T06:24:42Z</time></trkpt>
<trkpt lat="42.56223" lon="44.76458"><ele>2406.8</ele><time>2026-07-12T06:25:38Z</time></trkpt>
<trkpt lat="42.56191" lon="44.76493"><ele>2402.3</ele><time>2026-07-12T06:26:33Z</time></trkpt>
<trkpt lat="42.56159" lon="44.76528"><ele>2398.3</ele><time>2026-07-12T06:27:23Z</time></trkpt>
<trkpt lat="42.56126" lon="44.76559"><ele>2485.7</ele><time>2026-07-12T06:28:14Z</time></trkpt>
<trkpt lat="42.56090" lon="44.76583"><ele>2390.8</ele><time>2026-07-12T06:29:05Z</time></trkpt>
<trkpt lat="42.56048" lon="44.76604"><ele>2389.0</ele><time>2026-07-12T06:30:01Z</time></trkpt>
<trkpt lat="42.56008" lon="44.76608"><ele>2386.1</ele><time>2026-07-12T06:30:52Z</time></trkpt>
<trkpt lat="42.55968" lon="44.76605"><ele>2389.7</ele><time>2026-07-12T06:31:46Z</time></trkpt>
<trkpt lat="42.55928" lon="44.76593"><ele>2391.9</ele><time>2026-07-12T06:32:40Z</time></trkpt>
<trkpt lat="42.55893" lon="44.76577"><ele>2395.3</ele><time>2026-07-12T06:33:30Z</time></trkpt>
<trkpt lat="42.55852" lon="44.76561"><ele>2394.5</ele><time>2026-07-12T06:34:21Z</time></trkpt>
<trkpt lat="42.55811" lon="44.76552"><ele>2400.3</ele><time>2026-07-12T06:35:14Z</time></trkpt>
<trkpt lat="42.55772" lon="44.76554"><ele>2407.0</ele><time>2026-07-12T06:36:05Z</time></trkpt>
<trkpt lat="42.55733" lon="44.76562"><ele>2410.9</ele><time>2026-07-12T06:36:56Z</time></trkpt>
<trkpt lat="42.55691" lon="44.76576"><ele>2418.7</ele><time>2026-07-12T06:37:53Z</time></trkpt>
<trkpt lat="42.55652" lon="44.76601"><ele>2425.9</ele><time>2026-07-12T06:38:45Z</time></trkpt>
<trkpt lat="42.55615" lon="44.76621"><ele>2430.5</ele><time>2026-07-12T06:39:37Z</time></trkpt>
<trkpt lat="42.55578" lon="44.76645"><ele>2436.4</ele><time>2026-07-12T06:40:31Z</time></trkpt>
<trkpt lat="42.55542" lon="44.76666"><ele>2442.3</ele><time>2026-07-12T06:41:24Z</time></trkpt>
<trkpt lat="42.55502" lon="44.76686"><ele>2443.5</ele><time>2026-07-12T06:42:18Z</time></trkpt>
<trkpt lat="42.55463" lon="44.76693"><ele>2450.4</ele><time>2026-07-12T06:43:08Z</time></trkpt>
<trkpt lat="42.55425" lon="44.76703"><ele>2457.3</ele><time>2026-07-12T06:43:58Z</time></trkpt>
<trkpt lat="42.55380" lon="44.76712"><ele>2463.0</ele><time>2026-07-12T06:44:54Z</time></trkpt>
<trkpt lat="42.55343" lon="44.76724"><ele>2468.4</ele><time>2026-07-12T06:45:47Z</time></trkpt>
<trkpt lat="42.55305" lon="44.76745"><ele>2473.4</ele><time>2026-07-12T06:46:43Z</time></trkpt>
<trkpt lat="42.55272" lon="44.76768"><ele>2480.2</ele><time>2026-07-12T06:47:39Z</time></trkpt>
<trkpt lat="42.55239" lon="44.76807"><ele>2486.9</ele><time>2026-07-12T06:48:34Z</time></trkpt>
<trkpt lat="42.55216" lon="44.76850"><ele>2491.7</ele><time>2026-07-12T06:49:24Z</time></trkpt>
<trkpt lat="42.55200" lon="44.76902"><ele>2495.1</ele><time>2026-07-12T06:50:21Z</time></trkpt>
<trkpt lat="42.55189" lon="44.76953"><ele>2501.1</ele><time>2026-07-12T06:51:14Z</time></trkpt>
<trkpt lat="42.55180" lon="44.77010"><ele>2509.3</ele><time>2026-07-12T06:52:05Z</time></trkpt>
<trkpt lat="42.55169" lon="44.77063"><ele>2515.3</ele><time>2026-07-12T06:52:57Z</time></trkpt>
<trkpt lat="42.55158" lon="44.77115"><ele>2525.5</ele><time>2026-07-12T06:53:47Z</time></trkpt>
<trkpt lat="42.55141" lon="44.77168"><ele>2529.2</ele><time>2026-07-12T06:54:39Z</time></trkpt>
<trkpt lat="42.55124" lon="44.77214"><ele>2533.2</ele><time>2026-07-12T06:55:32Z</time></trkpt>
<trkpt lat="42.55103" lon="44.77259"><ele>2537.2</ele><time>2026-07-12T06:56:25Z</time></trkpt>
<trkpt lat="42.55086" lon="44.77309"><ele>2542.7</ele><time>2026-07-12T06:57:18Z</time></trkpt>
<trkpt lat="42.55070" lon="44.77356"><ele>2544.4</ele><time>2026-07-12T06:58:11Z</time></trkpt>
<trkpt lat="42.55057" lon="44.77411"><ele>2548.2</ele><time>2026-07-12T06:59:00Z</time></trkpt>
<trkpt lat="42.55049" lon="44.77468"><ele>2551.9</ele><time>2026-07-12T06:59:56Z</time></trkpt>
<trkpt lat="42.55043" lon="44.77524"><ele>2552.4</ele><time>2026-07-12T07:00:51Z</time></trkpt>
<trkpt lat="42.55045" lon="44.77575"><ele>2558.5</ele><time>2026-07-12T07:01:46Z</time></trkpt>
<trkpt lat="42.55047" lon="44.77628"><ele>2558.7</ele><time>2026-07-12T07:02:43Z</time></trkpt>
<trkpt lat="42.55054" lon="44.77686"><ele>2559.6</ele><time>2026-07-12T07:03:34Z</time></trkpt>
<trkpt lat="42.55057" lon="44.77740"><ele>2559.1</ele><time>2026-07-12T07:04:28Z</time></trkpt>
<trkpt lat="42.55057" lon="44.77798"><ele>2567.0</ele><time>2026-07-12T07:05:21Z</time></trkpt>
<trkpt lat="42.55051" lon="44.77849"><ele>2565.2</ele><time>2026-07-12T07:06:16Z</time></trkpt>
<trkpt lat="42.55067" lon="44.77834"><ele>2571.8</ele><time>2026-07-12T07:06:56Z</time></trkpt>
<trkpt lat="42.55060" lon="44.77857"><ele>2555.4</ele><time>2026-07-12T07:07:36Z</time></trkpt>
<trkpt lat="42.55046" lon="44.77837"><ele>2580.6</ele><time>2026-07-12T07:08:16Z</time></trkpt>
<trkpt lat="42.55039" lon="44.77833"><ele>2572.5</ele><time>2026-07-12T07:08:56Z</time></trkpt>
<trkpt lat="42.55045" lon="44.77851"><ele>2562.3</ele><time>2026-07-12T07:09:36Z</time></trkpt>
<trkpt lat="42.55053" lon="44.77871"><ele>2554.4</ele><time>2026-07-12T07:10:16Z</time></trkpt>
<trkpt lat="42.55057" lon="44.77858"><ele>2561.1</ele><time>2026-07-12T07:10:56Z</time></trkpt>
<trkpt lat="42.55051" lon="44.77846"><ele>2569.1</ele><time>2026-07-12T07:11:36Z</time></trkpt>
<trkpt lat="42.55049" lon="44.77847"><ele>2566.8</ele><time>2026-07-12T07:12:16Z</time></trkpt>
<trkpt lat="42.55057" lon="44.77863"><ele>2565.3</ele><time>2026-07-12T07:12:56Z</time></trkpt>
<trkpt lat="42.55037" lon="44.77835"><ele>2565.5</ele><time>2026-07-12T07:13:36Z</time></trkpt>
<trkpt lat="42.55055" lon="44.77840"><ele>2562.5</ele><time>2026-07-12T07:14:16Z</time></trkpt>
<trkpt lat="42.55044" lon="44.77844"><ele>2559.0</ele><time>2026-07-12T07:14:56Z</time></trkpt>
<trkpt lat="42.55036" lon="44.77859"><ele>2546.4</ele><time>2026-07-12T07:15:36Z</time></trkpt>
<trkpt lat="42.55040" lon="44.77844"><ele>2571.4</ele><time>2026-07-12T07:16:16Z</time></trkpt>
<trkpt lat="42.55038" lon="44.77838"><ele>2561.0</ele><time>2026-07-12T07:16:56Z</time></trkpt>
<trkpt lat="42.55048" lon="44.77853"><ele>2565.2</ele><time>2026-07-12T07:17:36Z</time></trkpt>
<trkpt lat="42.55045" lon="44.77848"><ele>2555.2</ele><time>2026-07-12T07:18:16Z</time></trkpt>
<trkpt lat="42.55062" lon="44.77844"><ele>2567.7</ele><time>2026-07-12T07:18:56Z</time></trkpt>
<trkpt lat="42.55048" lon="44.77834"><ele>2564.0</ele><time>2026-07-12T07:19:36Z</time></trkpt>
<trkpt lat="42.55046" lon="44.77860"><ele>2558.7</ele><time>2026-07-12T07:20:16Z</time></trkpt>
<trkpt lat="42.55057" lon="44.77860"><ele>2564.0</ele><time>2026-07-12T07:20:56Z</time></trkpt>
<trkpt lat="42.55043" lon="44.77851"><ele>2554.1</ele><time>2026-07-12T07:21:36Z</time></trkpt>
<trkpt lat="42.55057" lon="44.77843"><ele>2556.6</ele><time>2026-07-12T07:22:16Z</time></trkpt>
<trkpt lat="42.55044" lon="44.77839"><ele>2564.2</ele><time>2026-07-12T07:22:56Z</time></trkpt>
<trkpt lat="42.55036" lon="44.77896"><ele>2563.6</ele><time>2026-07-12T07:23:47Z</time></trkpt>
<trkpt lat="42.55009" lon="44.77944"><ele>2561.9</ele><time>2026-07-12T07:24:43Z</time></trkpt>
<trkpt lat="42.54986" lon="44.77987"><ele>2559.0</ele><time>2026-07-12T07:25:35Z</time></trkpt>
<trkpt lat="42.54960" lon="44.78031"><ele>2561.6</ele><time>2026-07-12T07:26:26Z</time></trkpt>
<trkpt lat="42.54932" lon="44.78068"><ele>2565.9</ele><time>2026-07-12T07:27:15Z</time></trkpt>
<trkpt lat="42.54906" lon="44.78107"><ele>2566.0</ele><time>2026-07-12T07:28:07Z</time></trkpt>
<trkpt lat="42.54877" lon="44.78147"><ele>2566.5</ele><time>2026-07-12T07:29:02Z</time></trkpt>
<trkpt lat="42.54853" lon="44.78191"><ele>2564.2</ele><time>2026-07-12T07:29:56Z</time></trkpt>
<trkpt lat="42.54833" lon="44.78242"><ele>2564.2</ele><time>2026-07-12T07:30:50Z</time></trkpt>
<trkpt lat="42.54811" lon="44.78284"><ele>2564.4</ele><time>2026-07-12T07:31:46Z</time></trkpt>
<trkpt lat="42.54786" lon="44.78328"><ele>2562.5</ele><time>2026-07-12T07:32:37Z</time></trkpt>
<trkpt lat="42.54759" lon="44.78371"><ele>2569.3</ele><time>2026-07-12T07:33:30Z</time></trkpt>
<trkpt lat="42.54725" lon="44.78398"><ele>2578.9</ele><time>2026-07-12T07:34:19Z</time></trkpt>
<trkpt lat="42.54686" lon="44.78422"><ele>2590.5</ele><time>2026-07-12T07:35:11Z</time></trkpt>
<trkpt lat="42.54647" lon="44.78432"><ele>2596.6</ele><time>2026-07-12T07:36:08Z</time></trkpt>
<trkpt lat="42.54605" lon="44.78433"><ele>2607.1</ele><time>2026-07-12T07:37:03Z</time></trkpt>
<trkpt lat="42.54569" lon="44.78433"><ele>2617.5</ele><time>2026-07-12T07:37:54Z</time></trkpt>
<trkpt lat="42.54526" lon="44.78428"><ele>2625.4</ele><time>2026-07-12T07:38:47Z</time></trkpt>
<trkpt lat="42.54485" lon="44.78422"><ele>2630.4</ele><time>2026-07-12T07:39:41Z</time></trkpt>
<trkpt lat="42.54444" lon="44.78421"><ele>2639.8</ele><time>2026-07-12T07:40:32Z</time></trkpt>
<trkpt lat="42.54404" lon="44.78429"><ele>2648.9</ele><time>2026-07-12T07:41:27Z</time></trkpt>
<trkpt lat="42.54367" lon="44.78441"><ele>2659.9</ele><time>2026-07-12T07:42:18Z</time></trkpt>
<trkpt lat="42.54328" lon="44.78456"><ele>2668.8</ele><time>2026-07-12T07:43:14Z</time></trkpt>
<trkpt lat="42.54290" lon="44.78471"><ele>2680.8</ele><time>2026-07-12T07:44:06Z</time></trkpt>
<trkpt lat="42.54253" lon="44.78492"><ele>2690.8</ele><time>2026-07-12T07:44:56Z</time></trkpt>
<trkpt lat="42.54213" lon="44.78503"><ele>2701.8</ele><time>2026-07-12T07:45:52Z</time></trkpt>
<trkpt lat="42.54174" lon="44.78513"><ele>2715.8</ele><time>2026-07-12T07:46:42Z</time></trkpt>
<trkpt lat="42.54133" lon="44.78514"><ele>2725.8</ele><time>2026-07-12T07:47:34Z</time></trkpt>
<trkpt lat="42.54089" lon="44.78513"><ele>2738.8</ele><time>2026-07-12T07:48:25Z</time></trkpt>
<trkpt lat="42.54050" lon="44.78508"><ele>2752.5</ele><time>2026-07-12T07:49:18Z</time></trkpt>
<trkpt lat="42.54010" lon="44.78504"><ele>2763.2</ele><time>2026-07-12T07:50:14Z</time></trkpt>
<trkpt lat="42.53971" lon="44.78500"><ele>2772.2</ele><time>2026-07-12T07:51:09Z</time></trkpt>
<trkpt lat="42.53930" lon="44.78514"><ele>2785.5</ele><time>2026-07-12T07:52:05Z</time></trkpt>
<trkpt lat="42.53891" lon="44.78537"><ele>2794.2</ele><time>2026-07-12T07:52:55Z</time></trkpt>
<trkpt lat="42.53858" lon="44.78568"><ele>2802.3</ele><time>2026-07-12T07:53:46Z</time></trkpt>
<trkpt lat="42.53829" lon="44.78609"><ele>2811.6</ele><time>2026-07-12T07:54:40Z</time></trkpt>
<trkpt lat="42.53806" lon="44.78652"><ele>2822.1</ele><time>2026-07-12T07:55:36Z</time></trkpt>
<trkpt lat="42.53784" lon="44.78695"><ele>2829.8</ele><time>2026-07-12T07:56:31Z</time></trkpt>
<trkpt lat="42.53764" lon="44.78737"><ele>2842.4</ele><time>2026-07-12T07:57:27Z</time></trkpt>
<trkpt lat="42.53742" lon="44.78788"><ele>2851.7</ele><time>2026-07-12T07:58:22Z</time></trkpt>
<trkpt lat="42.53716" lon="44.78833"><ele>2860.2</ele><time>2026-07-12T07:59:16Z</time></trkpt>
<trkpt lat="42.53686" lon="44.78874"><ele>2868.4</ele><time>2026-07-12T08:00:06Z</time></trkpt>
<trkpt lat="42.53658" lon="44.78914"><ele>2875.6</ele><time>2026-07-12T08:00:55Z</time></trkpt>
<trkpt lat="42.53631" lon="44.78954"><ele>2886.3</ele><time>2026-07-12T08:01:46Z</time></trkpt>
<trkpt lat="42.53607" lon="44.78994"><ele>2888.7</ele><time>2026-07-12T08:02:41Z</time></trkpt>
<trkpt lat="42.53584" lon="44.79043"><ele>2899.4</ele><time>2026-07-12T08:03:35Z</time></trkpt>
<trkpt lat="42.53568" lon="44.79098"><ele>2908.1</ele><time>2026-07-12T08:04:26Z</time></trkpt>
<trkpt lat="42.53559" lon="44.79153"><ele>2915.0</ele><time>2026-07-12T08:05:20Z</time></trkpt>
<trkpt lat="42.53558" lon="44.79204"><ele>2928.4</ele><time>2026-07-12T08:06:09Z</time></trkpt>
<trkpt lat="42.53563" lon="44.79256"><ele>2938.3</ele><time>2026-07-12T08:07:00Z</time></trkpt>
<trkpt lat="42.53567" lon="44.79310"><ele>2948.5</ele><time>2026-07-12T08:07:55Z</time></trkpt>
<trkpt lat="42.53575" lon="44.79364"><ele>2967.5</ele><time>2026-07-12T08:08:46Z</time></trkpt>
<trkpt lat="42.53576" lon="44.79420"><ele>2981.5</ele><time>2026-07-12T08:09:42Z</time></trkpt>
<trkpt lat="42.53573" lon="44.79475"><ele>2996.8</ele><time>2026-07-12T08:10:38Z</time></trkpt>
<trkpt lat="42.53565" lon="44.79527"><ele>3012.7</ele><time>2026-07-12T08:11:31Z</time></trkpt>
<trkpt lat="42.53551" lon="44.79575"><ele>3031.4</ele><time>2026-07-12T08:12:23Z</time></trkpt>
<trkpt lat="42.53534" lon="44.79626"><ele>3046.6</ele><time>2026-07-12T08:13:13Z</time></trkpt>
<trkpt lat="42.53513" lon="44.79677"><ele>3063.8</ele><time>2026-07-12T08:14:02Z</time></trkpt>
<trkpt lat="42.53494" lon="44.79726"><ele>3078.5</ele><time>2026-07-12T08:14:57Z</time></trkpt>
<trkpt lat="42.53475" lon="44.79775"><ele>3097.3</ele><time>2026-07-12T08:15:48Z</time></trkpt>
<trkpt lat="42.53460" lon="44.79826"><ele>3112.8</ele><time>2026-07-12T08:16:40Z</time></trkpt>
<trkpt lat="42.53449" lon="44.79880"><ele>3129.0</ele><time>2026-07-12T08:17:34Z</time></trkpt>
<trkpt lat="42.53440" lon="44.79934"><ele>3149.1</ele><time>2026-07-12T08:18:29Z</time></trkpt>
<trkpt lat="42.53432" lon="44.79983"><ele>3170.3</ele><time>2026-07-12T08:19:22Z</time></trkpt>
<trkpt lat="42.53419" lon="44.80034"><ele>3189.7</ele><time>2026-07-12T08:20:14Z</time></trkpt>
<trkpt lat="42.53400" lon="44.80084"><ele>3208.9</ele><time>2026-07-12T08:21:06Z</time></trkpt>
<trkpt lat="42.53374" lon="44.80128"><ele>3227.1</ele><time>2026-07-12T08:21:58Z</time></trkpt>
<trkpt lat="42.53345" lon="44.80163"><ele>3241.0</ele><time>2026-07-12T08:22:50Z</time></trkpt>
<trkpt lat="42.53310" lon="44.80191"><ele>3258.1</ele><time>2026-07-12T08:23:46Z</time></trkpt>
<trkpt lat="42.53274" lon="44.80211"><ele>3276.1</ele><time>2026-07-12T08:24:36Z</time></trkpt>
<trkpt lat="42.53232" lon="44.80226"><ele>3283.8</ele><time>2026-07-12T08:25:33Z</time></trkpt>
<trkpt lat="42.53193" lon="44.80233"><ele>3295.6</ele><time>2026-07-12T08:26:29Z</time></trkpt>
<trkpt lat="42.53152" lon="44.80243"><ele>3306.8</ele><time>2026-07-12T08:27:26Z</time></trkpt>
<trkpt lat="42.53110" lon="44.80258"><ele>3319.6</ele><time>2026-07-12T08:28:21Z</time></trkpt>
<trkpt lat="42.53071" lon="44.80274"><ele>3331.6</ele><time>2026-07-12T08:29:14Z</time></trkpt>
<trkpt lat="42.53036" lon="44.80295"><ele>3329.7</ele><time>2026-07-12T08:30:04Z</time></trkpt>
<trkpt lat="42.53030" lon="44.80293"><ele>3341.4</ele><time>2026-07-12T08:30:44Z</time></trkpt>
<trkpt lat="42.53036" lon="44.80285"><ele>3341.9</ele><time>2026-07-12T08:31:24Z</time></trkpt>
<trkpt lat="42.53042" lon="44.80288"><ele>3338.1</ele><time>2026-07-12T08:32:04Z</time></trkpt>
<trkpt lat="42.53036" lon="44.80304"><ele>3332.0</ele><time>2026-07-12T08:32:44Z</time></trkpt>
<trkpt lat="42.53036" lon="44.80308"><ele>3340.8</ele><time>2026-07-12T08:33:24Z</time></trkpt>
<trkpt lat="42.53033" lon="44.80283"><ele>3335.7</ele><time>2026-07-12T08:34:04Z</time></trkpt>
<trkpt lat="42.53035" lon="44.80274"><ele>3344.8</ele><time>2026-07-12T08:34:44Z</time></trkpt>
<trkpt lat="42.53035" lon="44.80280"><ele>3342.1</ele><time>2026-07-12T08:35:24Z</time></trkpt>
<trkpt lat="42.53030" lon="44.80304"><ele>3323.7</ele><time>2026-07-12T08:36:04Z</time></trkpt>
<trkpt lat="42.53026" lon="44.80296"><ele>3318.6</ele><time>2026-07-12T08:36:44Z</time></trkpt>
<trkpt lat="42.53031" lon="44.80294"><ele>3324.0</ele><time>2026-07-12T08:37:24Z</time></trkpt>
<trkpt lat="42.53048" lon="44.80253"><ele>3334.6</ele><time>2026-07-12T08:38:04Z</time></trkpt>
<trkpt lat="42.53042" lon="44.80288"><ele>3322.8</ele><time>2026-07-12T08:38:44Z</time></trkpt>
<trkpt lat="42.53027" lon="44.80287"><ele>3322.8</ele><time>2026-07-12T08:39:24Z</time></trkpt>
<trkpt lat="42.53046" lon="44.80293"><ele>3325.9</ele><time>2026-07-12T08:40:04Z</time></trkpt>
<trkpt lat="42.53052" lon="44.80294"><ele>3330.4</ele><time>2026-07-12T08:40:44Z</time></trkpt>
<trkpt lat="42.53038" lon="44.80283"><ele>3345.0</ele><time>2026-07-12T08:41:24Z</time></trkpt>
<trkpt lat="42.53041" lon="44.80289"><ele>3330.0</ele><time>2026-07-12T08:42:04Z</time></trkpt>
<trkpt lat="42.53053" lon="44.80288"><ele>3316.2</ele><time>2026-07-12T08:42:44Z</time></trkpt>
<trkpt lat="42.53026" lon="44.80285"><ele>3326.7</ele><time>2026-07-12T08:43:24Z</time></trkpt>
<trkpt lat="42.53033" lon="44.80269"><ele>3331.4</ele><time>2026-07-12T08:44:04Z</time></trkpt>
<trkpt lat="42.53044" lon="44.80285"><ele>3330.7</ele><time>2026-07-12T08:44:44Z</time></trkpt>
<trkpt lat="42.53031" lon="44.80284"><ele>3342.6</ele><time>2026-07-12T08:45:24Z</time></trkpt>
<trkpt lat="42.53028" lon="44.80281"><ele>3338.9</ele><time>2026-07-12T08:46:04Z</time></trkpt>
<trkpt lat="42.53036" lon="44.80265"><ele>3317.7</ele><time>2026-07-12T08:46:44Z</time></trkpt>
<trkpt lat="42.52998" lon="44.80314"><ele>3321.4</ele><time>2026-07-12T08:47:39Z</time></trkpt>
<trkpt lat="42.52963" lon="44.80334"><ele>3312.7</ele><time>2026-07-12T08:48:35Z</time></trkpt>
<trkpt lat="42.52926" lon="44.80352"><ele>3303.4</ele><time>2026-07-12T08:49:31Z</time></trkpt>
<trkpt lat="42.52888" lon="44.80367"><ele>3294.4</ele><time>2026-07-12T08:50:23Z</time></trkpt>
<trkpt lat="42.52846" lon="44.80375"><ele>3285.2</ele><time>2026-07-12T08:51:15Z</time></trkpt>
<trkpt lat="42.52807" lon="44.80375"><ele>3277.3</ele><time>2026-07-12T08:52:04Z</time></trkpt>
<trkpt lat="42.52765" lon="44.80367"><ele>3267.7</ele><time>2026-07-12T08:53:00Z</time></trkpt>
<trkpt lat="42.52726" lon="44.80355"><ele>3252.6</ele><time>2026-07-12T08:53:53Z</time></trkpt>
<trkpt lat="42.52687" lon="44.80340"><ele>3242.0</ele><time>2026-07-12T08:54:45Z</time></trkpt>
<trkpt lat="42.52645" lon="44.80331"><ele>3231.1</ele><time>2026-07-12T08:55:42Z</time></trkpt>
<trkpt lat="42.52606" lon="44.80327"><ele>3223.1</ele><time>2026-07-12T08:56:32Z</time></trkpt>
<trkpt lat="42.52566" lon="44.80336"><ele>3212.5</ele><time>2026-07-12T08:57:25Z</time></trkpt>
<trkpt lat="42.52528" lon="44.80350"><ele>3198.9</ele><time>2026-07-12T08:58:20Z</time></trkpt>
<trkpt lat="42.52488" lon="44.80372"><ele>3193.4</ele><time>2026-07-12T08:59:13Z</time></trkpt>
<trkpt lat="42.52456" lon="44.80403"><ele>3186.5</ele><time>2026-07-12T09:00:10Z</time></trkpt>
</trkseg></trk>
</gpx>
