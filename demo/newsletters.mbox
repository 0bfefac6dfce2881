From news@times.example Thu Jan  7 00:00:00 2027
From: Klondike Times <news@times.example>
Subject: This week in the Klondike
Date: Tue, 22 Dec 2026 08:00:00 -0700
Content-Type: text/html; charset=utf-8

<p><a href="https://times.example/web">View this email in your browser</a></p>
<h1>Klondike Times</h1>
<h2>Library hours change</h2>
<p>The library now closes at five.</p>
<h2>Road report</h2>
<ul><li>Klondike Highway: 4 cm of new snow<li>Top of the World: closed for the season</ul>
<p>You’re getting this because you subscribed. Box 12, Dawson City.</p>
<p><a href="https://times.example/stop">Unsubscribe</a></p>

From list@mushers.example Thu Jan  7 00:00:00 2027
From: Dog Club <list@mushers.example>
Subject: Trail notes
Date: Wed, 23 Dec 2026 19:00:00 -0700

TRAIL NOTES
News for mushers, every week since the gold rush.

Trail forecast

Overnight lows near -28 C on the river.

Booties for sale

Ask at the clubhouse.

--
Leave this list: https://mushers.example/leave/a81

From news@times.example Thu Jan  7 00:00:00 2027
From: Klondike Times <news@times.example>
Subject: This week in the Klondike
Date: Tue, 29 Dec 2026 08:00:00 -0700
Content-Type: text/html; charset=utf-8

<p><a href="https://times.example/web">View this email in your browser</a></p>
<h1>Klondike Times</h1>
<h2>Fireworks are on</h2>
<p>Meet at the dike at midnight.</p>
<h2>Road report</h2>
<ul><li>Klondike Highway: 4 cm of new snow<li>Top of the World: closed for the season</ul>
<p>You’re getting this because you subscribed. Box 12, Dawson City.</p>
<p><a href="https://times.example/stop">Unsubscribe</a></p>

From list@mushers.example Thu Jan  7 00:00:00 2027
From: Dog Club <list@mushers.example>
Subject: Trail notes
Date: Wed, 30 Dec 2026 19:00:00 -0700

TRAIL NOTES
News for mushers, every week since the gold rush.

Trail forecast

Overnight lows near -31 C on the river.

Lost glove

A beaver mitt was left at the clubhouse.

--
Leave this list: https://mushers.example/leave/f07

From news@times.example Thu Jan  7 00:00:00 2027
From: Klondike Times <news@times.example>
Subject: This week in the Klondike
Date: Tue, 05 Jan 2027 08:00:00 -0700
Content-Type: text/html; charset=utf-8

<p><a href="https://times.example/web">View this email in your browser</a></p>
<h1>Klondike Times</h1>
<h2>Council debates the arena</h2>
<p>Council spent three hours on Monday on whether to repair the arena’s roof or
replace the building. An engineer said that the permafrost under the north wall
is still thawing, and that a repair would last ten years at most. Two councillors
asked for a second opinion, and the vote was put off until the spring.</p>
<h2>Ice bridge opens</h2>
<p>The crossing to West Dawson opened on Monday for light vehicles.</p>
<h2>Nuggets win in overtime</h2>
<p>The Nuggets beat Whitehorse on Saturday after trailing for two periods. The
winning goal came off a skate, and stood after a long talk among the officials.
The teams meet again in February, if the bus will start.</p>
<h2>Road report</h2>
<ul><li>Klondike Highway: 15 cm of new snow<li>Top of the World: closed for the season</ul>
<p>You’re getting this because you subscribed. Box 12, Dawson City.</p>
<p><a href="https://times.example/stop">Unsubscribe</a></p>

From list@mushers.example Thu Jan  7 00:00:00 2027
From: Dog Club <list@mushers.example>
Subject: Trail notes
Date: Wed, 06 Jan 2027 19:00:00 -0700

TRAIL NOTES
News for mushers, every week since the gold rush.

Trail forecast

Overnight lows near -42 C on the river.

Ice bridge opens

The crossing to West Dawson opened on Monday for light vehicles.

Overflow at Moosehide

There's water under the snow below the slide. Keep to the marked trail.

--
Leave this list: https://mushers.example/leave/c55

