<?xml version="1.0" encoding="UTF-8"?>
<!-- A made-up recording. Nobody should walk by it. -->
<gpx version="1.1" creator="hike-cards" xmlns="http://www.topografix.com/GPX/1/1">
<wpt lat="42.59057" lon="44.72977"><name>ძველი ხიდი</name></wpt>
<trk><name>River meadows loop · მდინარის ბილიკი</name><trkseg>
<trkpt lat="42.57904" lon="44.74499"><ele>2150.8</ele><time>2026-07-13T05:30:00Z</time></trkpt>
<trkpt lat="42.57890" lon="44.74446"><ele>2145.9</ele><time>2026-07-13T05:30:56Z</time></trkpt>
<trkpt lat="42.57885" lon="44.74390"><ele>2144.4</ele><time>2026-07-13T05:31:47Z</time></trkpt>
<trkpt lat="42.57890" lon="44.74333"><ele>2145.7</ele><time>2026-07-13T05:32:39Z</time></trkpt>
<trkpt lat="42.57903" lon="44.74281"><ele>2141.7</ele><time>2026-07-13T05:33:36Z</time></trkpt>
<trkpt lat="42.57917" lon="44.74233"><ele>2140.4</ele><time>2026-07-13T05:34:25Z</time></trkpt>
<trkpt lat="42.57929" lon="44.74185"><ele>2135.4</ele><time>2026-07-13T05:35:17Z</time></trkpt>
<trkpt lat="42.57941" lon="44.74134"><ele>2134.4</ele><time>2026-07-13T05:36:08Z</time></trkpt>
<trkpt lat="42.57942" lon="44.74078"><ele>2131.5</ele><time>2026-07-13T05:36:58Z</time></trkpt>
<trkpt lat="42.57944" lon="44.74023"><ele>2126.0</ele><time>2026-07-13T05:37:54Z</time></trkpt>
<trkpt lat="42.57941" lon="44.73964"><ele>2121.4</ele><time>2026-07-13T05:38:50Z</time></trkpt>
<trkpt lat="42.57936" lon="44.73913"><ele>2123.9</ele><time>2026-07-13T05:39:47Z</time></trkpt>
<trkpt lat="42.57922" lon="44.73861"><ele>2116.3</ele><time>2026-07-13T05:40:42Z</time></trkpt>
<trkpt lat="42.57911" lon="44.73809"><ele>2114.0</ele><time>2026-07-13T05:41:35Z</time></trkpt>
<trkpt lat="42.57905" lon="44.73753"><ele>2109.1</ele><time>2026-07-13T05:42:31Z</time></trkpt>
<trkpt lat="42.57903" lon="44.73696"><ele>2109.6</ele><time>2026-07-13T05:43:26Z</time></trkpt>
<trkpt lat="42.57911" lon="44.73641"><ele>2109.8</ele><time>2026-07-13T05:44:18Z</time></trkpt>
<trkpt lat="42.57927" lon="44.73590"><ele>2112.0</ele><time>2026-07-13T05:45:14Z</time></trkpt>
<trkpt lat="42.57951" lon="44.73548"><ele>2105.7</ele><time>2026-07-13T05:46:09Z</time></trkpt>
<trkpt lat="42.57981" lon="44.73514"><ele>2105.1</ele><time>2026-07-13T05:47:00Z</time></trkpt>
<trkpt lat="42.58016" lon="44.73485"><ele>2102.5</ele><time>2026-07-13T05:47:56Z</time></trkpt>
<trkpt lat="42.58050" lon="44.73460"><ele>2101.5</ele><time>2026-07-13T05:48:52Z</time></trkpt>
<trkpt lat="42.58086" lon="44.73431"><ele>2097.1</ele><time>2026-07-13T05:49:41Z</time></trkpt>
<trkpt lat="42.58124" lon="44.73396"><ele>2092.5</ele><time>2026-07-13T05:50:31Z</time></trkpt>
<trkpt lat="42.58155" lon="44.73365"><ele>2086.7</ele><time>2026-07-13T05:51:22Z</time></trkpt>
<trkpt lat="42.58181" lon="44.73322"><ele>2086.4</ele><time>2026-07-13T05:52:11Z</time></trkpt>
<trkpt lat="42.58205" lon="44.73277"><ele>2087.7</ele><time>2026-07-13T05:53:05Z</time></trkpt>
<trkpt lat="42.58221" lon="44.73226"><ele>2088.6</ele><time>2026-07-13T05:53:54Z</time></trkpt>
<trkpt lat="42.58237" lon="44.73178"><ele>2085.3</ele><time>2026-07-13T05:54:44Z</time></trkpt>
<trkpt lat="42.58253" lon="44.73127"><ele>2084.5</ele><time>2026-07-13T05:55:41Z</time></trkpt>
<trkpt lat="42.58271" lon="44.73077"><ele>2085.2</ele><time>2026-07-13T05:56:33Z</time></trkpt>
<trkpt lat="42.58299" lon="44.73032"><ele>2085.2</ele><time>2026-07-13T05:57:22Z</time></trkpt>
<trkpt lat="42.58334" lon="44.72999"><ele>2086.2</ele><time>2026-07-13T05:58:17Z</time></trkpt>
<trkpt lat="42.58369" lon="44.72981"><ele>2087.5</ele><time>2026-07-13T05:59:10Z</time></trkpt>
<trkpt lat="42.58410" lon="44.72975"><ele>2085.6</ele><time>2026-07-13T06:00:02Z</time></trkpt>
<trkpt lat="42.58449" lon="44.72975"><ele>2085.0</ele><time>2026-07-13T06:00:56Z</time></trkpt>
<trkpt lat="42.58491" lon="44.72983"><ele>2080.9</ele><time>2026-07-13T06:01:46Z</time></trkpt>
<trkpt lat="42.58529" lon="44.72994"><ele>2079.3</ele><time>2026-07-13T06:02:35Z</time></trkpt>
<trkpt lat="42.58570" lon="44.73004"><ele>2080.5</ele><time>2026-07-13T06:03:24Z</time></trkpt>
<trkpt lat="42.58611" lon="44.73013"><ele>2077.4</ele><time>2026-07-13T06:04:17Z</time></trkpt>
<trkpt lat="42.58651" lon="44.73011"><ele>2075.7</ele><time>2026-07-13T06:05:14Z</time></trkpt>
<trkpt lat="42.58692" lon="44.72998"><ele>2071.3</ele><time>2026-07-13T06:06:08Z</time></trkpt>
<trkpt lat="42.58728" lon="44.72979"><ele>2072.3</ele><time>2026-07-13T06:06:59Z</time></trkpt>
<trkpt lat="42.58764" lon="44.72956"><ele>2074.2</ele><time>2026-07-13T06:07:51Z</time></trkpt>
<trkpt lat="42.58801" lon="44.72930"><ele>2073.3</ele><time>2026-07-13T06:08:42Z</time></trkpt>
<trkpt lat="42.58839" lon="44.72904"><ele>2073.2</ele><time>2026-07-13T06:09:35Z</time></trkpt>
<trkpt lat="42.58878" lon="44.72892"><ele>2076.1</ele><time>2026-07-13T06:10:29Z</time></trkpt>
<trkpt lat="42.58917" lon="44.72882"><ele>2164.4</ele><time>2026-07-13T06:11:21Z</time></trkpt>
<trkpt lat="42.58955" lon="44.72890"><ele>2074.1</ele><time>2026-07-13T06:12:10Z</time></trkpt>
<trkpt lat="42.58994" lon="44.72908"><ele>2075.3</ele><time>2026-07-13T06:13:05Z</time></trkpt>
<trkpt lat="42.59026" lon="44.72938"><ele>2075.8</ele><time>2026-07-13T06:14:01Z</time></trkpt>
<trkpt lat="42.59056" lon="44.72976"><ele>2072.7</ele><time>2026-07-13T06:14:50Z</time></trkpt>
<trkpt lat="42.59083" lon="44.73016"><ele>2076.8</ele><time>2026-07-13T06:15:41Z</time></trkpt>
<trkpt lat="42.59109" lon="44.73058"><ele>2078.1</ele><time>2026-07-13T06:16:33Z</time></trkpt>
<trkpt lat="42.59136" lon="44.73101"><ele>2076.8</ele><time>2026-07-13T06:17:27Z</time></trkpt>
<trkpt lat="42.59169" lon="44.73139"><ele>2079.8</ele><time>2026-07-13T06:18:17Z</time></trkpt>
<trkpt lat="42.59200" lon="44.73172"><ele>2084.6</ele><time>2026-07-13T06:19:11Z</time></trkpt>
<trkpt lat="42.59234" lon="44.73196"><ele>2089.9</ele><time>2026-07-13T06:20:01Z</time></trkpt>
<trkpt lat="42.59270" lon="44.73208"><ele>2094.5</ele><time>2026-07-13T06:20:57Z</time></trkpt>
<trkpt lat="42.59310" lon="44.73223"><ele>2096.6</ele><time>2026-07-13T06:21:51Z</time></trkpt>
<trkpt lat="42.59349" lon="44.73238"><ele>2104.5</ele><time>2026-07-13T06:22:44Z</time></trkpt>
<trkpt lat="42.59388" lon="44.73249"><ele>2111.9</ele><time>2026-07-13T06:23:37Z</time></trkpt>
<trkpt lat="42.59428" lon="44.73272"><ele>2117.7</ele><time>2026-07-13T06:24:32Z</time></trkpt>
<trkpt lat="42.59462" lon="44.73307"><ele>2126.2</ele><time>2026-07-13T06:25:25Z</time></trkpt>
<trkpt lat="42.59489" lon="44.73349"><ele>2131.7</ele><time>2026-07-13T06:26:19Z</time></trkpt>
<trkpt lat="42.59505" lon="44.73401"><ele>2136.7</ele><time>2026-07-13T06:27:11Z</time></trkpt>
<trkpt lat="42.59514" lon="44.73455"><ele>2146.3</ele><time>2026-07-13T06:28:03Z</time></trkpt>
<trkpt lat="42.59514" lon="44.73512"><ele>2149.8</ele><time>2026-07-13T06:28:57Z</time></trkpt>
<trkpt lat="42.59513" lon="44.73564"><ele>2150.1</ele><time>2026-07-13T06:29:48Z</time></trkpt>
<trkpt lat="42.59514" lon="44.73614"><ele>2153.2</ele><time>2026-07-13T06:30:38Z</time></trkpt>
<trkpt lat="42.59517" lon="44.73673"><ele>2157.6</ele><time>2026-07-13T06:31:33Z</time></trkpt>
<trkpt lat="42.59522" lon="44.73725"><ele>2162.9</ele><time>2026-07-13T06:32:29Z</time></trkpt>
<trkpt lat="42.59538" lon="44.73779"><ele>2165.9</ele><time>2026-07-13T06:33:21Z</time></trkpt>
<trkpt lat="42.59555" lon="44.73832"><ele>2171.1</ele><time>2026-07-13T06:34:14Z</time></trkpt>
<trkpt lat="42.59578" lon="44.73880"><ele>2173.4</ele><time>2026-07-13T06:35:10Z</time></trkpt>
<trkpt lat="42.59602" lon="44.73927"><ele>2177.7</ele><time>2026-07-13T06:36:05Z</time></trkpt>
<trkpt lat="42.59627" lon="44.73969"><ele>2183.1</ele><time>2026-07-13T06:36:58Z</time></trkpt>
<trkpt lat="42.59645" lon="44.74016"><ele>2186.7</ele><time>2026-07-13T06:37:53Z</time></trkpt>
<trkpt lat="42.59658" lon="44.74068"><ele>2193.8</ele><time>2026-07-13T06:38:47Z</time></trkpt>
<trkpt lat="42.59659" lon="44.74076"><ele>2192.5</ele><time>2026-07-13T06:39:27Z</time></trkpt>
<trkpt lat="42.59657" lon="44.74042"><ele>2184.3</ele><time>2026-07-13T06:40:07Z</time></trkpt>
<trkpt lat="42.59649" lon="44.74090"><ele>2193.7</ele><time>2026-07-13T06:40:47Z</time></trkpt>
<trkpt lat="42.59659" lon="44.74049"><ele>2204.0</ele><time>2026-07-13T06:41:27Z</time></trkpt>
<trkpt lat="42.59651" lon="44.74080"><ele>2199.5</ele><time>2026-07-13T06:42:07Z</time></trkpt>
<trkpt lat="42.59661" lon="44.74057"><ele>2191.6</ele><time>2026-07-13T06:42:47Z</time></trkpt>
<trkpt lat="42.59650" lon="44.74071"><ele>2203.7</ele><time>2026-07-13T06:43:27Z</time></trkpt>
<trkpt lat="42.59668" lon="44.74076"><ele>2187.0</ele><time>2026-07-13T06:44:07Z</time></trkpt>
<trkpt lat="42.59663" lon="44.74053"><ele>2188.7</ele><time>2026-07-13T06:44:47Z</time></trkpt>
<trkpt lat="42.59667" lon="44.74092"><ele>2192.4</ele><time>2026-07-13T06:45:27Z</time></trkpt>
<trkpt lat="42.59661" lon="44.74043"><ele>2193.1</ele><time>2026-07-13T06:46:07Z</time></trkpt>
<trkpt lat="42.59653" lon="44.74049"><ele>2181.5</ele><time>2026-07-13T06:46:47Z</time></trkpt>
<trkpt lat="42.59662" lon="44.74060"><ele>2196.7</ele><time>2026-07-13T06:47:27Z</time></trkpt>
<trkpt lat="42.59659" lon="44.74064"><ele>2202.2</ele><time>2026-07-13T06:48:07Z</time></trkpt>
<trkpt lat="42.59667" lon="44.74073"><ele>2202.2</ele><time>2026-07-13T06:48:47Z</time></trkpt>
<trkpt lat="42.59662" lon="44.74053"><ele>2186.3</ele><time>2026-07-13T06:49:27Z</time></trkpt>
<trkpt lat="42.59648" lon="44.74068"><ele>2189.1</ele><time>2026-07-13T06:50:07Z</time></trkpt>
<trkpt lat="42.59665" lon="44.74073"><ele>2186.2</ele><time>2026-07-13T06:50:47Z</time></trkpt>
<trkpt lat="42.59662" lon="44.74078"><ele>2192.5</ele><time>2026-07-13T06:51:27Z</time></trkpt>
<trkpt lat="42.59668" lon="44.74062"><ele>2185.2</ele><time>2026-07-13T06:52:07Z</time></trkpt>
<trkpt lat="42.59659" lon="44.74043"><ele>2196.9</ele><time>2026-07-13T06:52:47Z</time></trkpt>
<trkpt lat="42.59657" lon="44.74079"><ele>2183.2</ele><time>2026-07-13T06:53:27Z</time></trkpt>
<trkpt lat="42.59662" lon="44.74068"><ele>2190.5</ele><time>2026-07-13T06:54:07Z</time></trkpt>
<trkpt lat="42.59664" lon="44.74056"><ele>2184.3</ele><time>2026-07-13T06:54:47Z</time></trkpt>
<trkpt lat="42.59649" lon="44.74058"><ele>2186.2</ele><time>2026-07-13T06:55:27Z</time></trkpt>
<trkpt lat="42.59668" lon="44.74123"><ele>2193.8</ele><time>2026-07-13T06:56:23Z</time></trkpt>
<trkpt lat="42.59667" lon="44.74177"><ele>2194.4</ele><time>2026-07-13T06:57:19Z</time></trkpt>
<trkpt lat="42.59654" lon="44.74231"><ele>2198.9</ele><time>2026-07-13T06:58:10Z</time></trkpt>
<trkpt lat="42.59636" lon="44.74281"><ele>2204.7</ele><time>2026-07-13T06:59:07Z</time></trkpt>
<trkpt lat="42.59610" lon="44.74324"><ele>2208.3</ele><time>2026-07-13T06:59:59Z</time></trkpt>
<trkpt lat="42.59584" lon="44.74362"><ele>2209.9</ele><time>2026-07-13T07:00:49Z</time></trkpt>
<trkpt lat="42.59559" lon="44.74402"><ele>2208.5</ele><time>2026-07-13T07:01:45Z</time></trkpt>
<trkpt lat="42.59531" lon="44.74447"><ele>2212.9</ele><time>2026-07-13T07:02:37Z</time></trkpt>
<trkpt lat="42.59511" lon="44.74493"><ele>2213.6</ele><time>2026-07-13T07:03:28Z</time></trkpt>
<trkpt lat="42.59500" lon="44.74546"><ele>2215.2</ele><time>2026-07-13T07:04:19Z</time></trkpt>
<trkpt lat="42.59492" lon="44.74598"><ele>2223.7</ele><time>2026-07-13T07:05:11Z</time></trkpt>
<trkpt lat="42.59485" lon="44.74651"><ele>2222.0</ele><time>2026-07-13T07:06:04Z</time></trkpt>
<trkpt lat="42.59484" lon="44.74703"><ele>2230.5</ele><time>2026-07-13T07:06:59Z</time></trkpt>
<trkpt lat="42.59480" lon="44.74759"><ele>2235.9</ele><time>2026-07-13T07:07:56Z</time></trkpt>
<trkpt lat="42.59472" lon="44.74816"><ele>2239.5</ele><time>2026-07-13T07:08:50Z</time></trkpt>
<trkpt lat="42.59462" lon="44.74864"><ele>2237.5</ele><time>2026-07-13T07:09:42Z</time></trkpt>
<trkpt lat="42.59440" lon="44.74912"><ele>2236.1</ele><time>2026-07-13T07:10:32Z</time></trkpt>
<trkpt lat="42.59411" lon="44.74955"><ele>2229.9</ele><time>2026-07-13T07:11:24Z</time></trkpt>
<trkpt lat="42.59373" lon="44.74983"><ele>2227.2</ele><time>2026-07-13T07:12:19Z</time></trkpt>
<trkpt lat="42.59338" lon="44.75000"><ele>2226.2</ele><time>2026-07-13T07:13:11Z</time></trkpt>
<trkpt lat="42.59296" lon="44.75015"><ele>2221.5</ele><time>2026-07-13T07:14:01Z</time></trkpt>
<trkpt lat="42.59256" lon="44.75022"><ele>2218.1</ele><time>2026-07-13T07:14:52Z</time></trkpt>
<trkpt lat="42.59215" lon="44.75032"><ele>2212.2</ele><time>2026-07-13T07:15:43Z</time></trkpt>
<trkpt lat="42.59179" lon="44.75043"><ele>2209.5</ele><time>2026-07-13T07:16:35Z</time></trkpt>
<trkpt lat="42.59143" lon="44.75068"><ele>2200.7</ele><time>2026-07-13T07:17:24Z</time></trkpt>
<trkpt lat="42.59108" lon="44.75091"><ele>2197.2</ele><time>2026-07-13T07:18:14Z</time></trkpt>
<trkpt lat="42.59076" lon="44.75124"><ele>2189.2</ele><time>2026-07-13T07:19:06Z</time></trkpt>
<trkpt lat="42.59051" lon="44.75162"><ele>2189.8</ele><time>2026-07-13T07:19:58Z</time></trkpt>
<trkpt lat="42.59023" lon="44.75201"><ele>2186.4</ele><time>2026-07-13T07:20:50Z</time></trkpt>
<trkpt lat="42.58991" lon="44.75246"><ele>2185.6</ele><time>2026-07-13T07:21:47Z</time></trkpt>
<trkpt lat="42.58957" lon="44.75282"><ele>2185.3</ele><time>2026-07-13T07:22:40Z</time></trkpt>
<trkpt lat="42.58921" lon="44.75310"><ele>2186.7</ele><time>2026-07-13T07:23:37Z</time></trkpt>
<trkpt lat="42.58882" lon="44.75322"><ele>2182.1</ele><time>2026-07-13T07:24:31Z</time></trkpt>
<trkpt lat="42.58844" lon="44.75323"><ele>2184.2</ele><time>2026-07-13T07:25:20Z</time></trkpt>
<trkpt lat="42.58805" lon="44.75312"><ele>2189.2</ele><time>2026-07-13T07:26:10Z</time></trkpt>
<trkpt lat="42.58769" lon="44.75294"><ele>2189.3</ele><time>2026-07-13T07:27:04Z</time></trkpt>
<trkpt lat="42.58730" lon="44.75265"><ele>2190.3</ele><time>2026-07-13T07:27:55Z</time></trkpt>
<trkpt lat="42.58697" lon="44.75236"><ele>2194.4</ele><time>2026-07-13T07:28:44Z</time></trkpt>
<trkpt lat="42.58658" lon="44.75207"><ele>2194.0</ele><time>2026-07-13T07:29:40Z</time></trkpt>
<trkpt lat="42.58620" lon="44.75185"><ele>2194.8</ele><time>2026-07-13T07:30:33Z</time></trkpt>
<trkpt lat="42.58582" lon="44.75170"><ele>2196.2</ele><time>2026-07-13T07:31:23Z</time></trkpt>
<trkpt lat="42.58543" lon="44.75166"><ele>2194.3</ele><time>2026-07-13T07:32:17Z</time></trkpt>
<trkpt lat="42.58499" lon="44.75166"><ele>2198.4</ele><time>2026-07-13T07:33:12Z</time></trkpt>
<trkpt lat="42.58460" lon="44.75170"><ele>2200.0</ele><time>2026-07-13T07:34:08Z</time></trkpt>
<trkpt lat="42.58420" lon="44.75178"><ele>2201.0</ele><time>2026-07-13T07:35:00Z</time></trkpt>
<trkpt lat="42.58380" lon="44.75182"><ele>2201.6</ele><time>2026-07-13T07:35:55Z</time></trkpt>
<trkpt lat="42.58339" lon="44.75180"><ele>2203.9</ele><time>2026-07-13T07:36:48Z</time></trkpt>
<trkpt lat="42.58300" lon="44.75163"><ele>2199.0</ele><time>2026-07-13T07:37:43Z</time></trkpt>
<trkpt lat="42.58264" lon="44.75135"><ele>2198.7</ele><time>2026-07-13T07:38:32Z</time></trkpt>
<trkpt lat="42.58237" lon="44.75094"><ele>2193.5</ele><time>2026-07-13T07:39:26Z</time></trkpt>
<trkpt lat="42.58213" lon="44.75049"><ele>2191.9</ele><time>2026-07-13T07:40:21Z</time></trkpt>
<trkpt lat="42.58193" lon="44.74999"><ele>2188.3</ele><time>2026-07-13T07:41:17Z</time></trkpt>
<trkpt lat="42.58182" lon="44.74950"><ele>2183.6</ele><time>2026-07-13T07:42:08Z</time></trkpt>
<trkpt lat="42.58168" lon="44.74902"><ele>2179.9</ele><time>2026-07-13T07:43:05Z</time></trkpt>
<trkpt lat="42.58153" lon="44.74851"><ele>2178.2</ele><time>2026-07-13T07:43:58Z</time></trkpt>
<trkpt lat="42.58132" lon="44.74803"><ele>2172.7</ele><time>2026-07-13T07:44:49Z</time></trkpt>
<trkpt lat="42.58106" lon="44.74759"><ele>2166.8</ele><time>2026-07-13T07:45:41Z</time></trkpt>
<trkpt lat="42.58079" lon="44.74718"><ele>2163.5</ele><time>2026-07-13T07:46:31Z</time></trkpt>
<trkpt lat="42.58048" lon="44.74686"><ele>2159.9</ele><time>2026-07-13T07:47:27Z</time></trkpt>
<trkpt lat="42.58014" lon="44.74655"><ele>2157.9</ele><time>2026-07-13T07:48:20Z</time></trkpt>
<trkpt lat="42.57979" lon="44.74620"><ele>2154.0</ele><time>2026-07-13T07:49:15Z</time></trkpt>
<trkpt lat="42.57948" lon="44.74585"><ele>2153.2</ele><time>2026-07-13T07:50:07Z</time></trkpt>
<trkpt lat="42.57920" lon="44.74546"><ele>2148.9</ele><time>2026-07-13T07:50:58Z</time></trkpt>
<trkpt lat="42.57899" lon="44.74501"><ele>2150.8</ele><time>2026-07-13T07:51:49Z</time></trkpt>
</trkseg></trk>
</gpx>
