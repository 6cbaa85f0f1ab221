import ./helpers { runs_of, shop_machine }

test "a small burn" {
  runs = runs_of(["119", "...", "11."], top: 10, left: 45)
  var svg = List<u8>()
  write(shop_machine, job.plan(shop_machine, runs), runs, piece => svg.extend(piece))
  expect svg.utf8() == """
    <svg xmlns='http://www.w3.org/2000/svg' viewBox='0 0 600000 400000' width='600mm' height='400mm'>
    <rect width='600000' height='400000' fill='#e2be8a'/>
    <path stroke='#f1dcb8' stroke-width='1000' d='M30000 10500H63000M62000 12500H30000'/>
    <g transform='scale(1000)'>
    <path fill='#c8a779' d='M45 10H47v1H45zM45 12H47v1H45z'/>
    <path fill='#bb9b70' d='M47 10H48v1H47z'/>
    </g>
    <g stroke='#2f6fb0' stroke-width='600' stroke-dasharray='2400'>
    <path d='M0 0L30000 10500'/>
    <path d='M30000 12500L0 0'/>
    </g>
    </svg>

    """
}

test "more power is always darker" {
  for power in 0..100 { expect shade(power + 1) < shade(power) }
  expect shade(100) == "#24140a"
}
