From news@times.example Tue Jan  5 06:30:00 2027
From: Times <news@times.example>
Subject: Both versions
Content-Type: multipart/alternative; boundary=b

--b
Content-Type: text/plain

Your mail program can't show this.
--b
Content-Type: text/html; charset=utf-8

<html><head><title>Times</title><style>p { color: red }</style></head><body>
<div style="display: none">A preview&zwnj;&nbsp;</div>
<table><tr><td></td><td>
<h1>The <i>Times</i></h1>
<p>It&rsquo;s <a href="https://t.example/c?1">&minus;40</a>
in Mayo.<br>Stay in.<br><br>Really.
<p><strong>Road report for 5 January</strong></p>
<ul><li>Klondike: 12 cm<li><p>Dempster: closed</p></ul>
<table><tr><th><th>Low<th>High<tr><td>Dawson<td><td>-30</table>
<hr><ol><li>One<li>Two</ol>
</td></tr><tr><td class="footerText">Unsubscribe here.</td></tr></table>
--b--

From news@times.example Tue Jan  5 06:30:00 2027
From: Times <news@times.example>
Subject: Only a picture
Content-Type: multipart/alternative; boundary=b

--b

The ferry has stopped.
--b
Content-Type: text/html

<img src="ferry.png">&zwnj;
--b--

From news@times.example Tue Jan  5 06:30:00 2027
From: Times <news@times.example>
Subject: Broken
Content-Type: text/html

</div></b><![bogus]><p hidden>Not this.<p>One, <![if !mso]>two.<![endif]><script>no()</script>
<pre>a  1
b  2</pre><article><b>Three.</b><footer>By Jo.</footer></article>Four.
