// What the page wrote before the cat could keep time, letter for letter. It has to go on opening.
// The last test does the same for what the page writes today.
import crc
import test_tabs { css, open_tab, wait }
import ./driving { grooves, skip_and_keep }
import ./ear { Ear }
import ./reading { counter, kept_names, kept_sizes, notices, parts, sum, verdict }
import ./speaker { Speaker }

with test_tabs, Speaker = Ear {}

// The first room's take.
const old_link =
  `/#eyJmbG9vciI6ImIuLi4uLnYuLmdQLi4uLi4uby4uLi4uLnJvdmJ2dmcuYi4uYmcuci4ueXIuLi4uLnYuYnkub29vLnJ5`
    + `Li4uLm8uLi4uLmcuZy4uLi5yLi4ueS4uZ3JQLmJ5LnkuLnYuLiIsImJpbiI6W10sInBvc2l0aW9uIjo0OSwiaGVhZGluZy`
    + `I6ImVhc3QiLCJoYWJpdHMiOnsibm90ZXMiOlt7InR1cm4iOiJsZWZ0Iiwic3dhbGxvd3MiOmZhbHNlfSx7InR1cm4iOiJz`
    + `dHJhaWdodCIsInN3YWxsb3dzIjp0cnVlfSx7InR1cm4iOiJzdHJhaWdodCIsInN3YWxsb3dzIjp0cnVlfSx7InR1cm4iOi`
    + `JzdHJhaWdodCIsInN3YWxsb3dzIjp0cnVlfSx7InR1cm4iOiJzdHJhaWdodCIsInN3YWxsb3dzIjp0cnVlfSx7InR1cm4i`
    + `OiJzdHJhaWdodCIsInN3YWxsb3dzIjpmYWxzZX1dLCJib3VuY2UiOiJoYXJkX3JpZ2h0IiwiY2F0Ijp7Indha2VzX2F0Ij`
    + `ozLCJjdWUiOiJhbnlfYmVhdCIsInBpY2siOiJoaWdoZXN0Iiwic2lkZSI6ImFoZWFkIiwicmVhY2giOjN9fSwidHVuaW5n`
    + `Ijp7InNjYWxlIjoic3VuYmVhbSIsImluc3RydW1lbnQiOiJrYWxpbWJhIn0sInRlbXBvIjoyNDB9`

// Its groove, and a song of that for two laps.
const old_groove =
  `c4423033 {"order":1,"name":"Groove 1","floor":"b.....vg..Pyg.......y.gyr.vbvv.b......r...r....`
    + `.v.b......r..g...o.....g.b...r...y..grP.......v.b","bin":["orange","orange","orange","orange",`
    + `"orange","yellow","yellow"],"position":4,"heading":"east","habits":{"notes":[{"turn":"left","s`
    + `wallows":false},{"turn":"straight","swallows":true},{"turn":"straight","swallows":true},{"turn`
    + `":"straight","swallows":true},{"turn":"straight","swallows":true},{"turn":"straight","swallows`
    + `":false}],"bounce":"hard_right","cat":{"wakes_at":3,"cue":"any_beat","pick":"highest","side":"`
    + `ahead","reach":3}},"tuning":{"scale":"sunbeam","instrument":"kalimba"},"length":32}`

const old_song =
  `5ec96573 {"parts":[{"id":"6710f3b8-e556-41bf-a378-bdfb1a4e904f","groove_id":"8074a2e2-2cb5-4ed`
    + `6-bd34-e9f9c8d61e20","laps":2}]}`

// That take, and a second from its groove with "after a bump", which was skipped to its loop.
const old_tape =
  `17fdd99d {"takes":[{"floor":"b.....v..gP......o......rovbvvg.b..bg.r..yr.....v.by.ooo.ry....o.`
    + `....g.g....r...y..grP.by.y..v..","bin":[],"position":49,"heading":"east","habits":{"notes":[{"`
    + `turn":"left","swallows":false},{"turn":"straight","swallows":true},{"turn":"straight","swallow`
    + `s":true},{"turn":"straight","swallows":true},{"turn":"straight","swallows":true},{"turn":"stra`
    + `ight","swallows":false}],"bounce":"hard_right","cat":{"wakes_at":3,"cue":"any_beat","pick":"hi`
    + `ghest","side":"ahead","reach":3}},"origin":{"index":0,"number":0},"last":189},{"floor":"b.....`
    + `vg..Pyg.......y.gyr.vbvv.b......r...r.....v.b......r..g...o.....g.b...r...y..grP.......v.b","b`
    + `in":["orange","orange","orange","orange","orange","yellow","yellow"],"position":4,"heading":"e`
    + `ast","habits":{"notes":[{"turn":"left","swallows":false},{"turn":"straight","swallows":true},{`
    + `"turn":"straight","swallows":true},{"turn":"straight","swallows":true},{"turn":"straight","swa`
    + `llows":true},{"turn":"straight","swallows":false}],"bounce":"hard_right","cat":{"wakes_at":3,"`
    + `cue":"bump","pick":"highest","side":"ahead","reach":3}},"origin":{"index":0,"number":157},"las`
    + `t":110}],"playhead":{"index":1,"number":78},"tuning":{"scale":"sunbeam","instrument":"kalimba"`
    + `},"tempo":240,"link":"eyJmbG9vciI6ImIuLi4uLnZnLi5QeWcuLi4uLi4ueS5neXIudmJ2di5iLi4uLi4uci4uLnIu`
    + `Li4uLnYuYi4uLi4uLnIuLmcuLi5vLi4uLi5nLmIuLi5yLi4ueS4uZ3JQLi4uLi4uLnYuYiIsImJpbiI6WyJvcmFuZ2UiLC`
    + `JvcmFuZ2UiLCJvcmFuZ2UiLCJvcmFuZ2UiLCJvcmFuZ2UiLCJ5ZWxsb3ciLCJ5ZWxsb3ciXSwicG9zaXRpb24iOjQsImhl`
    + `YWRpbmciOiJlYXN0IiwiaGFiaXRzIjp7Im5vdGVzIjpbeyJ0dXJuIjoibGVmdCIsInN3YWxsb3dzIjpmYWxzZX0seyJ0dX`
    + `JuIjoic3RyYWlnaHQiLCJzd2FsbG93cyI6dHJ1ZX0seyJ0dXJuIjoic3RyYWlnaHQiLCJzd2FsbG93cyI6dHJ1ZX0seyJ0`
    + `dXJuIjoic3RyYWlnaHQiLCJzd2FsbG93cyI6dHJ1ZX0seyJ0dXJuIjoic3RyYWlnaHQiLCJzd2FsbG93cyI6dHJ1ZX0sey`
    + `J0dXJuIjoic3RyYWlnaHQiLCJzd2FsbG93cyI6ZmFsc2V9XSwiYm91bmNlIjoiaGFyZF9yaWdodCIsImNhdCI6eyJ3YWtl`
    + `c19hdCI6MywiY3VlIjoiYnVtcCIsInBpY2siOiJoaWdoZXN0Iiwic2lkZSI6ImFoZWFkIiwicmVhY2giOjN9fSwidHVuaW`
    + `5nIjp7InNjYWxlIjoic3VuYmVhbSIsImluc3RydW1lbnQiOiJrYWxpbWJhIn0sInRlbXBvIjoyNDB9"}`

test "an old songbook still has its groove and its song, and reports no damage" {
  writer = open_tab("/")
  prefix = "cat-on-the-vacuum/songbook"
  writer.store(:unsent, "{prefix}/groove/8074a2e2-2cb5-4ed6-bd34-e9f9c8d61e20", old_groove)
  writer.store(:unsent, "{prefix}/song", old_song)
  tab = open_tab("/")
  expect kept_names(tab) == ["Groove 1"] and kept_sizes(tab) == ["21 notes in 32 beats"]
  expect parts(tab) == ["1. Groove 1 × 2"] and tab.count(css(".alert")) == 0
  tab.click("Skip ahead")
  tab.click("Keep")
  expect notices(tab) == ["That's in the songbook already, as “Groove 1”."]
}

test "an old link still opens, and settles where it did" {
  tab = open_tab(old_link)
  expect notices(tab).is_empty()
  tab.click("Skip ahead")
  expect verdict(tab)
    == "In a groove of 32 beats Floor, bin, position and heading all repeat from beat 157. Each lap plays 21 notes."
}

test "an old tape still opens, with its takes and its playhead" {
  tab = open_tab("/")
  tab.store(:session, "cat-on-the-vacuum/tape", old_tape)
  tab.reload()
  expect counter(tab) == "Take 2, beat 78" and notices(tab).is_empty()
  expect sum(tab) == "7 in here + 29 on the floor = 36 notes"
  expect grooves(tab, "2 grooves")
    == ["Take 1: 21 notes in 32 beats", "Take 2: 9 notes in 32 beats"]
}

test "a link, a stored tape and a stored groove are written letter for letter as they were" {
  tab = open_tab("/")
  tab.type("When the cat paws", "on every 3rd beat")
  skip_and_keep(tab)
  wait(1s)
  code = Text(tab.address().cut('#').1 else "")
  expect code.size == 735 and crc.crc32(0, code).hex(8) == "eb864306"
  tape = tab.stored(:session, "cat-on-the-vacuum/tape") else ""
  expect tape.size == 1923 and tape.starts_with("336e2622 ")
  [key] = tab.stored_keys(:unsent) else panic("one groove is stored")
  groove = tab.stored(:unsent, key) else ""
  expect groove.size == 663 and groove.starts_with("ba5010f7 ")
}
