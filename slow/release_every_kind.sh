#!/bin/sh
# Releases a program that makes every call with each kind of level. That takes about two minutes.
cd "$(dirname "$0")/.."
exec test/release.sh '
    is_mapped<Int>(1, 2),
    is_mapped<u64>(1, 2),
    is_mapped<Percent>(50, 100),
    is_mapped<Bool>(false, true),
    is_mapped<Char>(Char(u8(97)), Char(u8(98))),
    is_mapped<Text>("ssd", "hdd"),
    is_mapped<Share>(0.25, 0.5),
    is_mapped<Duration>(2s, 1s),
    is_mapped<Int?>(none, 1),
    is_mapped<(Int, Text)>((1, "a"), (1, "b")),
    is_mapped<List<Int>>([], [1]),
    is_mapped<Cache>(:megabytes(64), :off),
    is_mapped<Query>(:scan, :join([:scan, :scan])),
    is_mapped<Machine>(Machine { cores: 8, disk: "ssd" }, Machine { cores: 2, disk: "hdd" }),
  '
