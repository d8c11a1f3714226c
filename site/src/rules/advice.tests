fn advice_for(red: Finding, yellow: Finding, blue: Finding) -> Advice {
  advise([
    Report { color: :red, finding: red },
    Report { color: :yellow, finding: yellow },
    Report { color: :blue, finding: blue },
  ])
}

expect advice_for(:shortest([0, 1, 0]), :reachable([1, 1], 1), :undecided(9))
  == :follow(:yellow, [1, 1])

expect advice_for(:ran_out(4), :undecided(9), :ran_out(4)) == :undecided
expect advice_for(:impossible, :ran_out(4), :impossible) == :ran_out
expect advice_for(:impossible, :impossible, :impossible) == :all_impossible
