From: a@town.example
Subject: Unseen

Two.
