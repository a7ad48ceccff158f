expect [0, 999, 1000, 20_050].map(it => time(it)) == ["0", "999 µs", "1 ms", "20.05 ms"]
expect [1_000_001, 60_000_000].map(it => time(it)) == ["1.000001 s", "1 min"]
expect time(3_599_999_999) == "59 min 59.999999 s"
expect fixed(-1234.5, 3) == "−1,234.500" and fixed(-0.004, 2) == "0.00"
expect area(-1, :millitesla_ms) == "−0.001" and area(0, :cycles) == "0.00"
expect area(-26_548_654_321_099, :cycles) == "−265,486,543,210.99"
expect [0.0, 100.0, 0.1 + 0.2, -2e6].map(it => brief(it)) == ["0", "100", "0.3", "−2,000,000"]
expect percent(1.0, false) == "100%" and percent(1.001, true) == ">100%"
expect percent(1.216, true) == "122%"
expect rough_time(12_351.7) == "12.4 ms" and rough_time(3.6e9) == "60 min"
expect compact(-2.5e6) == "−2.5M" and compact(500_000.0) == "500,000"
expect compact(-1.5e11) == "−150G" and compact(6e9) == "6,000M"
expect step_list([6], 6) == "Step 6" and step_list([1, 5, 6], 6) == "Steps 1, 5–6, worst 6"
expect step_list([1, 3, 5, 7, 8, 9], 1) == "Steps 1, 3, 5, 7–9, worst 1"
expect step_list([1, 3, 5, 7, 9, 10, 12], 12) == "Steps 1, 3, 5, 7 and 3 more, worst 12"
expect step_list([999, 1000], 1000) == "Steps 999–1,000, worst 1,000"
