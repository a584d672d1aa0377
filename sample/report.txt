SENTENCES

Case CR-2026-0142: 270 days, from 2026-02-15 to 2026-11-12
  Start       End         Days  Effective   Order
  2026-02-15  2026-08-14   180  2026-02-15  3 (message 5, sent 2026-04-06)
  2026-08-14  2026-11-12    90  2026-03-10  2 (message 2, sent 2026-03-10)

Case CR-2026-0177: 30 days, from 2026-03-12 to 2026-04-11
  CHECK: message 4 is about this case, but is unreadable
  Start       End         Days  Effective   Order
  2026-03-12  2026-04-11    30  2026-03-12  1 (message 3, sent 2026-03-12)

SUPERSEDED

Message 1, sent 2026-03-02: Sentencing order, count 1
  case CR-2026-0142, order 1 (365 days, effective 2026-03-01) was voided by order 3

UNREADABLE

Message 4, sent 2026-03-16: Probation revoked
  its "Term:" line should give a whole number of days

5 messages: 3 applied, 1 superseded, 1 unreadable
