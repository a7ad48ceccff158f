// The units in which an area can be shown.
import json { Json }

// 1 mT/m·ms is `millionths` millionths of the unit. Cycles per metre are those of hydrogen.
pub table AreaUnit | label: Str | places: Int | millionths: Int {
  millitesla_ms    | "mT/m·ms"  | 3           | 1_000_000
  cycles           | "cycles/m" | 2           | 42_577_478
}

pub AreaUnit is Json
