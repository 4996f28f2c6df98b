<?xml version="1.0" encoding="UTF-8"?>
<!-- A made-up recording. Nobody should walk by it. -->
<gpx version="1.1" creator="hike-cards" xmlns="http://www.topografix.com/GPX/1/1">
<wpt lat="42.58216" lon="44.75583"><name>Birch spring</name></wpt>
<wpt lat="42.58670" lon="44.77118"><name>Plank bridge</name></wpt>
<trk><name>To the waterfall · ჩანჩქერი</name><trkseg>
<trkpt lat="42.57903" lon="44.74501"><ele>2149.7</ele><time>2026-07-14T06:00:00Z</time></trkpt>
<trkpt lat="42.57944" lon="44.74547"><ele>2154.7</ele><time>2026-07-14T06:01:10Z</time></trkpt>
<trkpt lat="42.57982" lon="44.74592"><ele>2156.8</ele><time>2026-07-14T06:02:20Z</time></trkpt>
<trkpt lat="42.58014" lon="44.74635"><ele>2163.5</ele><time>2026-07-14T06:03:30Z</time></trkpt>
<trkpt lat="42.58041" lon="44.74691"><ele>2166.2</ele><time>2026-07-14T06:04:33Z</time></trkpt>
<trkpt lat="42.58057" lon="44.74751"><ele>2171.5</ele><time>2026-07-14T06:05:41Z</time></trkpt>
<trkpt lat="42.58073" lon="44.74805"><ele>2176.0</ele><time>2026-07-14T06:06:51Z</time></trkpt>
<trkpt lat="42.58085" lon="44.74861"><ele>2178.8</ele><time>2026-07-14T06:07:57Z</time></trkpt>
<trkpt lat="42.58096" lon="44.74921"><ele>2182.2</ele><time>2026-07-14T06:09:00Z</time></trkpt>
<trkpt lat="42.58118" lon="44.74976"><ele>2186.4</ele><time>2026-07-14T06:10:03Z</time></trkpt>
<trkpt lat="42.58135" lon="44.75032"><ele>2189.7</ele><time>2026-07-14T06:11:12Z</time></trkpt>
<trkpt lat="42.58162" lon="44.75087"><ele>2194.4</ele><time>2026-07-14T06:12:21Z</time></trkpt>
<trkpt lat="42.58183" lon="44.75140"><ele>2194.7</ele><time>2026-07-14T06:13:25Z</time></trkpt>
<trkpt lat="42.58204" lon="44.75196"><ele>2197.5</ele><time>2026-07-14T06:14:32Z</time></trkpt>
<trkpt lat="42.58224" lon="44.75255"><ele>2201.0</ele><time>2026-07-14T06:15:35Z</time></trkpt>
<trkpt lat="42.58231" lon="44.75307"><ele>2204.8</ele><time>2026-07-14T06:16:44Z</time></trkpt>
<trkpt lat="42.58235" lon="44.75374"><ele>2205.7</ele><time>2026-07-14T06:17:47Z</time></trkpt>
<trkpt lat="42.58230" lon="44.75441"><ele>2205.4</ele><time>2026-07-14T06:18:54Z</time></trkpt>
<trkpt lat="42.58225" lon="44.75514"><ele>2208.0</ele><time>2026-07-14T06:20:03Z</time></trkpt>
<trkpt lat="42.58219" lon="44.75588"><ele>2210.9</ele><time>2026-07-14T06:21:06Z</time></trkpt>
<trkpt lat="42.58210" lon="44.75654"><ele>2211.7</ele><time>2026-07-14T06:22:15Z</time></trkpt>
<trkpt lat="42.58209" lon="44.75714"><ele>2215.5</ele><time>2026-07-14T06:23:24Z</time></trkpt>
<trkpt lat="42.58218" lon="44.75782"><ele>2216.9</ele><time>2026-07-14T06:24:33Z</time></trkpt>
<trkpt lat="42.58227" lon="44.75843"><ele>2217.8</ele><time>2026-07-14T06:25:41Z</time></trkpt>
<trkpt lat="42.58236" lon="44.75900"><ele>2223.7</ele><time>2026-07-14T06:26:45Z</time></trkpt>
<trkpt lat="42.58250" lon="44.75956"><ele>2226.5</ele><time>2026-07-14T06:27:55Z</time></trkpt>
<trkpt lat="42.58265" lon="44.76013"><ele>2228.9</ele><time>2026-07-14T06:29:02Z</time></trkpt>
<trkpt lat="42.58275" lon="44.76077"><ele>2234.2</ele><time>2026-07-14T06:30:06Z</time></trkpt>
<trkpt lat="42.58280" lon="44.76138"><ele>2237.8</ele><time>2026-07-14T06:31:15Z</time></trkpt>
<trkpt lat="42.58282" lon="44.76201"><ele>2244.7</ele><time>2026-07-14T06:32:25Z</time></trkpt>
<trkpt lat="42.58282" lon="44.76265"><ele>2247.5</ele><time>2026-07-14T06:33:29Z</time></trkpt>
<trkpt lat="42.58285" lon="44.76326"><ele>2256.3</ele><time>2026-07-14T06:34:31Z</time></trkpt>
<trkpt lat="42.58295" lon="44.76394"><ele>2264.0</ele><time>2026-07-14T06:35:41Z</time></trkpt>
<trkpt lat="42.58315" lon="44.76452"><ele>2273.6</ele><time>2026-07-14T06:36:43Z</time></trkpt>
<trkpt lat="42.58339" lon="44.76504"><ele>2277.2</ele><time>2026-07-14T06:37:52Z</time></trkpt>
<trkpt lat="42.58369" lon="44.76544"><ele>2284.3</ele><time>2026-07-14T06:38:56Z</time></trkpt>
<trkpt lat="42.58405" lon="44.76600"><ele>2291.8</ele><time>2026-07-14T06:39:58Z</time></trkpt>
<trkpt lat="42.58443" lon="44.76643"><ele>2300.7</ele><time>2026-07-14T06:41:05Z</time></trkpt>
<trkpt lat="42.58479" lon="44.76686"><ele>2308.5</ele><time>2026-07-14T06:42:08Z</time></trkpt>
<trkpt lat="42.58505" lon="44.76747"><ele>2320.7</ele><time>2026-07-14T06:43:11Z</time></trkpt>
<trkpt lat="42.58527" lon="44.76797"><ele>2326.2</ele><time>2026-07-14T06:44:17Z</time></trkpt>
<trkpt lat="42.58551" lon="44.76849"><ele>2337.4</ele><time>2026-07-14T06:45:27Z</time></trkpt>
<trkpt lat="42.58570" lon="44.76905"><ele>2343.5</ele><time>2026-07-14T06:46:29Z</time></trkpt>
<trkpt lat="42.58589" lon="44.76956"><ele>2351.5</ele><time>2026-07-14T06:47:35Z</time></trkpt>
<trkpt lat="42.58612" lon="44.77013"><ele>2359.8</ele><time>2026-07-14T06:48:42Z</time></trkpt>
<trkpt lat="42.58637" lon="44.77065"><ele>2365.3</ele><time>2026-07-14T06:49:47Z</time></trkpt>
<trkpt lat="42.58671" lon="44.77113"><ele>2373.9</ele><time>2026-07-14T06:50:52Z</time></trkpt>
<trkpt lat="42.58703" lon="44.77161"><ele>2380.8</ele><time>2026-07-14T06:52:02Z</time></trkpt>
<trkpt lat="42.58741" lon="44.77210"><ele>2387.6</ele><time>2026-07-14T06:53:04Z</time></trkpt>
<trkpt lat="42.58775" lon="44.77256"><ele>2393.9</ele><time>2026-07-14T06:54:11Z</time></trkpt>
<trkpt lat="42.58802" lon="44.77313"><ele>2398.5</ele><time>2026-07-14T06:55:18Z</time></trkpt>
<trkpt lat="42.58821" lon="44.77367"><ele>2404.9</ele><time>2026-07-14T06:56:23Z</time></trkpt>
<trkpt lat="42.58829" lon="44.77429"><ele>2408.5</ele><time>2026-07-14T06:57:25Z</time></trkpt>
<trkpt lat="42.58837" lon="44.77496"><ele>2411.5</ele><time>2026-07-14T06:58:28Z</time></trkpt>
<trkpt lat="42.58837" lon="44.77556"><ele>2417.6</ele><time>2026-07-14T06:59:33Z</time></trkpt>
<trkpt lat="42.58837" lon="44.77616"><ele>2422.1</ele><time>2026-07-14T07:00:41Z</time></trkpt>
<trkpt lat="42.58841" lon="44.77684"><ele>2426.4</ele><time>2026-07-14T07:01:44Z</time></trkpt>
<trkpt lat="42.58847" lon="44.77749"><ele>2429.2</ele><time>2026-07-14T07:02:53Z</time></trkpt>
<trkpt lat="42.58855" lon="44.77806"><ele>2433.5</ele><time>2026-07-14T07:04:02Z</time></trkpt>
<trkpt lat="42.58868" lon="44.77869"><ele>2436.5</ele><time>2026-07-14T07:05:04Z</time></trkpt>
<trkpt lat="42.58877" lon="44.77925"><ele>2440.7</ele><time>2026-07-14T07:06:07Z</time></trkpt>
<trkpt lat="42.58896" lon="44.77987"><ele>2448.6</ele><time>2026-07-14T07:07:12Z</time></trkpt>
<trkpt lat="42.58903" lon="44.78051"><ele>2453.6</ele><time>2026-07-14T07:08:22Z</time></trkpt>
<trkpt lat="42.58907" lon="44.78115"><ele>2460.3</ele><time>2026-07-14T07:09:26Z</time></trkpt>
<trkpt lat="42.58900" lon="44.78172"><ele>2462.8</ele><time>2026-07-14T07:10:35Z</time></trkpt>
<trkpt lat="42.58895" lon="44.78247"><ele>2472.8</ele><time>2026-07-14T07:11:45Z</time></trkpt>
<trkpt lat="42.58891" lon="44.78315"><ele>2479.3</ele><time>2026-07-14T07:12:55Z</time></trkpt>
<trkpt lat="42.58883" lon="44.78385"><ele>2488.3</ele><time>2026-07-14T07:13:59Z</time></trkpt>
<trkpt lat="42.58881" lon="44.78448"><ele>2493.0</ele><time>2026-07-14T07:15:02Z</time></trkpt>
<trkpt lat="42.58882" lon="44.78451"><ele>2494.6</ele><time>2026-07-14T07:16:05Z</time></trkpt>
<trkpt lat="42.58881" lon="44.78463"><ele>2493.0</ele><time>2026-07-14T07:17:24Z</time></trkpt>
<trkpt lat="42.58882" lon="44.78438"><ele>2495.6</ele><time>2026-07-14T07:18:41Z</time></trkpt>
<trkpt lat="42.58879" lon="44.78445"><ele>2494.6</ele><time>2026-07-14T07:20:05Z</time></trkpt>
<trkpt lat="42.58890" lon="44.78442"><ele>2494.8</ele><time>2026-07-14T07:21:28Z</time></trkpt>
<trkpt lat="42.58893" lon="44.78434"><ele>2494.8</ele><time>2026-07-14T07:22:52Z</time></trkpt>
<trkpt lat="42.58891" lon="44.78451"><ele>2494.2</ele><time>2026-07-14T07:24:11Z</time></trkpt>
<trkpt lat="42.58878" lon="44.78453"><ele>2494.1</ele><time>2026-07-14T07:25:28Z</time></trkpt>
<trkpt lat="42.58877" lon="44.78441"><ele>2492.6</ele><time>2026-07-14T07:26:47Z</time></trkpt>
<trkpt lat="42.58891" lon="44.78444"><ele>2494.1</ele><time>2026-07-14T07:28:05Z</time></trkpt>
<trkpt lat="42.58886" lon="44.78455"><ele>2494.7</ele><time>2026-07-14T07:29:23Z</time></trkpt>
<trkpt lat="42.58877" lon="44.78455"><ele>2497.7</ele><time>2026-07-14T07:30:40Z</time></trkpt>
<trkpt lat="42.58882" lon="44.78441"><ele>2490.3</ele><time>2026-07-14T07:31:58Z</time></trkpt>
<trkpt lat="42.58880" lon="44.78453"><ele>2493.9</ele><time>2026-07-14T07:33:20Z</time></trkpt>
<trkpt lat="42.58892" lon="44.78444"><ele>2496.3</ele><time>2026-07-14T07:34:36Z</time></trkpt>
<trkpt lat="42.58886" lon="44.78446"><ele>2496.8</ele><time>2026-07-14T07:35:52Z</time></trkpt>
<trkpt lat="42.58894" lon="44.78384"><ele>2489.6</ele><time>2026-07-14T07:36:41Z</time></trkpt>
<trkpt lat="42.58895" lon="44.78311"><ele>2483.1</ele><time>2026-07-14T07:37:30Z</time></trkpt>
<trkpt lat="42.58901" lon="44.78243"><ele>2472.5</ele><time>2026-07-14T07:38:20Z</time></trkpt>
<trkpt lat="42.58906" lon="44.78174"><ele>2466.8</ele><time>2026-07-14T07:39:12Z</time></trkpt>
<trkpt lat="42.58910" lon="44.78106"><ele>2462.7</ele><time>2026-07-14T07:40:05Z</time></trkpt>
<trkpt lat="42.58907" lon="44.78042"><ele>2458.7</ele><time>2026-07-14T07:40:55Z</time></trkpt>
<trkpt lat="42.58899" lon="44.77986"><ele>2452.9</ele><time>2026-07-14T07:41:47Z</time></trkpt>
<trkpt lat="42.58887" lon="44.77923"><ele>2451.2</ele><time>2026-07-14T07:42:36Z</time></trkpt>
<trkpt lat="42.58874" lon="44.77865"><ele>2441.2</ele><time>2026-07-14T07:43:30Z</time></trkpt>
<trkpt lat="42.58864" lon="44.77805"><ele>2441.0</ele><time>2026-07-14T07:44:20Z</time></trkpt>
<trkpt lat="42.58849" lon="44.77745"><ele>2433.3</ele><time>2026-07-14T07:45:12Z</time></trkpt>
<trkpt lat="42.58844" lon="44.77678"><ele>2429.2</ele><time>2026-07-14T07:46:04Z</time></trkpt>
<trkpt lat="42.58847" lon="44.77615"><ele>2427.3</ele><time>2026-07-14T07:46:54Z</time></trkpt>
<trkpt lat="42.58845" lon="44.77551"><ele>2416.2</ele><time>2026-07-14T07:47:46Z</time></trkpt>
<trkpt lat="42.58843" lon="44.77479"><ele>2416.4</ele><time>2026-07-14T07:48:42Z</time></trkpt>
<trkpt lat="42.58836" lon="44.77420"><ele>2410.2</ele><time>2026-07-14T07:49:31Z</time></trkpt>
<trkpt lat="42.58823" lon="44.77367"><ele>2406.2</ele><time>2026-07-14T07:50:25Z</time></trkpt>
<trkpt lat="42.58807" lon="44.77309"><ele>2402.4</ele><time>2026-07-14T07:51:16Z</time></trkpt>
<trkpt lat="42.58775" lon="44.77255"><ele>2396.5</ele><time>2026-07-14T07:52:06Z</time></trkpt>
<trkpt lat="42.58745" lon="44.77208"><ele>2387.7</ele><time>2026-07-14T07:52:54Z</time></trkpt>
<trkpt lat="42.58707" lon="44.77162"><ele>2384.2</ele><time>2026-07-14T07:53:48Z</time></trkpt>
<trkpt lat="42.58678" lon="44.77110"><ele>2376.8</ele><time>2026-07-14T07:54:42Z</time></trkpt>
<trkpt lat="42.58646" lon="44.77066"><ele>2370.2</ele><time>2026-07-14T07:55:34Z</time></trkpt>
<trkpt lat="42.58616" lon="44.77013"><ele>2366.5</ele><time>2026-07-14T07:56:26Z</time></trkpt>
<trkpt lat="42.58593" lon="44.76958"><ele>2355.2</ele><time>2026-07-14T07:57:22Z</time></trkpt>
<trkpt lat="42.58576" lon="44.76904"><ele>2346.6</ele><time>2026-07-14T07:58:14Z</time></trkpt>
<trkpt lat="42.58557" lon="44.76845"><ele>2338.6</ele><time>2026-07-14T07:59:06Z</time></trkpt>
<trkpt lat="42.58536" lon="44.76791"><ele>2330.6</ele><time>2026-07-14T08:00:02Z</time></trkpt>
<trkpt lat="42.58509" lon="44.76737"><ele>2322.5</ele><time>2026-07-14T08:00:50Z</time></trkpt>
<trkpt lat="42.58485" lon="44.76693"><ele>2313.7</ele><time>2026-07-14T08:01:41Z</time></trkpt>
<trkpt lat="42.58445" lon="44.76642"><ele>2302.3</ele><time>2026-07-14T08:02:35Z</time></trkpt>
<trkpt lat="42.58412" lon="44.76598"><ele>2296.0</ele><time>2026-07-14T08:03:30Z</time></trkpt>
<trkpt lat="42.58374" lon="44.76543"><ele>2286.4</ele><time>2026-07-14T08:04:26Z</time></trkpt>
<trkpt lat="42.58345" lon="44.76500"><ele>2277.3</ele><time>2026-07-14T08:05:22Z</time></trkpt>
<trkpt lat="42.58318" lon="44.76446"><ele>2270.8</ele><time>2026-07-14T08:06:10Z</time></trkpt>
<trkpt lat="42.58302" lon="44.76388"><ele>2262.8</ele><time>2026-07-14T08:07:01Z</time></trkpt>
<trkpt lat="42.58288" lon="44.76329"><ele>2256.8</ele><time>2026-07-14T08:07:55Z</time></trkpt>
<trkpt lat="42.59090" lon="44.76260"><ele>2252.0</ele><time>2026-07-14T08:08:43Z</time></trkpt>
<trkpt lat="42.58287" lon="44.76199"><ele>2244.5</ele><time>2026-07-14T08:09:32Z</time></trkpt>
<trkpt lat="42.58287" lon="44.76137"><ele>2240.9</ele><time>2026-07-14T08:10:28Z</time></trkpt>
<trkpt lat="42.58277" lon="44.76073"><ele>2235.2</ele><time>2026-07-14T08:11:17Z</time></trkpt>
<trkpt lat="42.58271" lon="44.76015"><ele>2229.0</ele><time>2026-07-14T08:12:08Z</time></trkpt>
<trkpt lat="42.58260" lon="44.75947"><ele>2228.3</ele><time>2026-07-14T08:12:57Z</time></trkpt>
<trkpt lat="42.58242" lon="44.75890"><ele>2225.4</ele><time>2026-07-14T08:13:45Z</time></trkpt>
<trkpt lat="42.58231" lon="44.75832"><ele>2219.8</ele><time>2026-07-14T08:14:37Z</time></trkpt>
<trkpt lat="42.58221" lon="44.75775"><ele>2218.9</ele><time>2026-07-14T08:15:27Z</time></trkpt>
<trkpt lat="42.58218" lon="44.75711"><ele>2215.8</ele><time>2026-07-14T08:16:18Z</time></trkpt>
<trkpt lat="42.58215" lon="44.75650"><ele>2215.4</ele><time>2026-07-14T08:17:14Z</time></trkpt>
<trkpt lat="42.58214" lon="44.75581"><ele>2216.9</ele><time>2026-07-14T08:18:10Z</time></trkpt>
<trkpt lat="42.58232" lon="44.75509"><ele>2212.9</ele><time>2026-07-14T08:19:05Z</time></trkpt>
<trkpt lat="42.58231" lon="44.75443"><ele>2209.5</ele><time>2026-07-14T08:20:00Z</time></trkpt>
<trkpt lat="42.58241" lon="44.75373"><ele>2207.8</ele><time>2026-07-14T08:20:51Z</time></trkpt>
<trkpt lat="42.58236" lon="44.75312"><ele>2208.0</ele><time>2026-07-14T08:21:44Z</time></trkpt>
<trkpt lat="42.58227" lon="44.75250"><ele>2202.8</ele><time>2026-07-14T08:22:40Z</time></trkpt>
<trkpt lat="42.58213" lon="44.75190"><ele>2202.3</ele><time>2026-07-14T08:23:35Z</time></trkpt>
<trkpt lat="42.58188" lon="44.75134"><ele>2199.1</ele><time>2026-07-14T08:24:30Z</time></trkpt>
<trkpt lat="42.58163" lon="44.75081"><ele>2199.2</ele><time>2026-07-14T08:25:24Z</time></trkpt>
<trkpt lat="42.58141" lon="44.75033"><ele>2190.7</ele><time>2026-07-14T08:26:12Z</time></trkpt>
<trkpt lat="42.58124" lon="44.74974"><ele>2187.0</ele><time>2026-07-14T08:27:03Z</time></trkpt>
<trkpt lat="42.58104" lon="44.74920"><ele>2184.2</ele><time>2026-07-14T08:27:55Z</time></trkpt>
<trkpt lat="42.58093" lon="44.74858"><ele>2183.9</ele><time>2026-07-14T08:28:44Z</time></trkpt>
<trkpt lat="42.58078" lon="44.74800"><ele>2180.6</ele><time>2026-07-14T08:29:36Z</time></trkpt>
<trkpt lat="42.58063" lon="44.74744"><ele>2175.3</ele><time>2026-07-14T08:30:26Z</time></trkpt>
<trkpt lat="42.58042" lon="44.74693"><ele>2170.1</ele><time>2026-07-14T08:31:22Z</time></trkpt>
<trkpt lat="42.58016" lon="44.74637"><ele>2163.3</ele><time>2026-07-14T08:32:10Z</time></trkpt>
<trkpt lat="42.57984" lon="44.74584"><ele>2163.1</ele><time>2026-07-14T08:33:06Z</time></trkpt>
<trkpt lat="42.57951" lon="44.74538"><ele>2156.1</ele><time>2026-07-14T08:34:01Z</time></trkpt>
<trkpt lat="42.57904" lon="44.74495"><ele>2152.1</ele><time>2026-07-14T08:34:53Z</time></trkpt>
</trkseg></trk>
</gpx>
