# Parcel Notices

A carrier sends a notice whenever a parcel changes hands. This draft has
one example that contradicts its grammar, and one that can't be checked
yet. Press Ctrl-N to find them.

## 1. Dates

A date has a year, a month and a day, each with its leading zeros.

```abnf
date  = year "-" month "-" day
year  = 4DIGIT
month = "0" %x31-39 / "1" %x30-32  ; 01 to 12
day   = 2DIGIT
```

```valid date
2027-01-08
```

There's no thirteenth month.

```invalid date
2027-13-08
```

## 2. Contents

A box holds items and other boxes.

```abnf
contents = contents "," thing / thing
thing    = 1*ALPHA / box
box      = "(" [contents] ")"
```

```valid contents
lamp,(bulb,(spare),())
```

## 3. Notices

```abnf
notice = event SP date CRLF *(field CRLF)
event  = %s"SENT" / %s"HELD" / %s"DELIVERED"
field  = "Contents:" SP contents
```

```valid notice crlf
SENT 2027-1-08
Contents: lamp,(bulb)
```

A notice may also give the parcel's weight.

```abnf
field =/ "Weight:" SP 1*DIGIT "g"
```

## 4. Receipts

The form of a signature is still to be agreed.

```abnf
receipt = date SP signature
```

```valid receipt
2027-01-09 A. Reader
```
