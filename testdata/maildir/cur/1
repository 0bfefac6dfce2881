From: a@town.example
Subject: Seen

One.
