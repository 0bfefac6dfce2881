From news@times.example Tue Jan  5 06:30:00 2027
From: =?utf-8?q?L=27Aurore_bor=C3=A9ale?= <News@Aurore.example>
Subject: =?iso-8859-1?q?D=E9gel?=
Date: Mon, 04 Jan 2027 23:30:00 -0700
Message-ID: <1@aurore.example>
Content-Type: text/plain; charset=iso-8859-1
Content-Transfer-Encoding: quoted-printable

Le caf=E9 =93Chez Jo=94 a rouvert.

>From Dawson, with love.

From news@times.example Tue Jan  5 06:31:00 2027
From: =?utf-8?q?L=27Aurore_bor=C3=A9ale?= <News@Aurore.example>
Subject: =?iso-8859-1?q?D=E9gel?=
Date: Mon, 04 Jan 2027 23:30:00 -0700
Message-ID: <resent@aurore.example>
Content-Type: text/plain; charset=iso-8859-1
Content-Transfer-Encoding: quoted-printable

Le caf=E9 =93Chez Jo=94 a rouvert.

>From Dawson, with love.

From bounce@lists.example Tue Jan  5 07:00:00 2027
From: Tr’ondëk Club <bounce-8812@lists.example>
List-Id: Mushers <Mushers.lists.example>
Subject: Race
Date: the day before yesterday
Message-ID: <1@aurore.example>
Content-Type: multipart/mixed; boundary=b

--b
Content-Type: text/plain; charset=runes
Content-Transfer-Encoding: base64

VGhlIHJhY2UgaXMgb24u
--b
Content-Disposition: attachment; filename=entries.txt

Not this.
--b

Bring booties.
--b--

From scans@town.example Tue Jan  5 08:00:00 2027
From: scans@town.example
Subject: Minutes
Date: Tue, 05 Jan 2027 08:00:00 -0000
Content-Type: application/pdf

%PDF-1.4
