// The made-up plant: its presses, what they print, who runs them and whose paper they use.

// `top_speed` is in copies a minute, and at that speed one copy takes `copy_ms`.
pub table Press | label: Str | top_speed: Int | copy_ms: Int {
  atlas         | "Atlas"    | 1200           | 50
  bertha        | "Bertha"   | 800            | 75
  comet         | "Comet"    | 1000           | 60
}

claim every press: Press { press.top_speed * press.copy_ms == 60_000 }

pub table Edition | label: Str {
  country         | "Country"
  city            | "City"
  coast           | "Coast"
  valley          | "Valley"
  business        | "Business"
  suburbs         | "Suburbs"
  sport           | "Sport"
}

pub table Crew | label: Str {
  okafor       | "Okafor"
  lindqvist    | "Lindqvist"
  marsh        | "Marsh"
  reyes        | "Reyes"
}

pub table Supplier | label: Str {
  northwood        | "Northwood"
  kestrel          | "Kestrel Mill"
  baltic           | "Baltic Fiber"
}
