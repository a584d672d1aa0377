From orders@court.example Mon Mar  2 09:00:00 2026
From: Criminal Division <orders@court.example>
Date: Mon, 2 Mar 2026 09:00:00 -0500
Subject: Sentencing order, count 1

Case: CR-2026-0142
Order: 1
Effective: 2026-03-01
Term: 365 days

From orders@court.example Tue Mar 10 14:30:00 2026
From: Criminal Division <orders@court.example>
Date: Tue, 10 Mar 2026 14:30:00 -0400
Subject: Sentencing order, count 2

Case: CR-2026-0142
Order: 2
Effective: 2026-03-10
Term: 90 days

From orders@court.example Thu Mar 12 11:05:00 2026
From: Criminal Division <orders@court.example>
Date: Thu, 12 Mar 2026 11:05:00 -0400
Subject: Sentencing order

Case: CR-2026-0177
Order: 1
Effective: 2026-03-12
Term: 30 days

From orders@court.example Mon Mar 16 10:00:00 2026
From: Criminal Division <orders@court.example>
Date: Mon, 16 Mar 2026 10:00:00 -0400
Subject: Probation revoked

Case: CR-2026-0177
Order: 2
Effective: 2026-03-16
Term: six months

From orders@court.example Mon Apr  6 16:45:00 2026
From: Criminal Division <orders@court.example>
Date: Mon, 6 Apr 2026 16:45:00 -0400
Subject: Amended order, count 1

The order on count 1 is corrected as follows.

Case: CR-2026-0142
Order: 3
Effective: 2026-02-15
Term: 180 days
Supersedes: 1
