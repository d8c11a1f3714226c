fn advice_for(red: Finding, yellow: Finding, blue: Finding) -> Advice {
  advise([
    Report { color: :red, finding: red },
    Report { color: :yellow, finding: yellow },
    Report { color: :blue, finding: blue },
  ])
}

expect advice_for(:shortest([0, 1, 0]), :reachable([1, 1], 1), :undecided(9))
  == :follow(:yellow, [1, 1], false)

// The shortest route to one color is the shortest of all only if no other color could be nearer.
expect advice_for(:shortest([0, 1, 0]), :ran_out(4), :undecided(3))
  == :follow(:red, [0, 1, 0], true)

expect advice_for(:shortest([0, 1, 0]), :ran_out(4), :undecided(2))
  == :follow(:red, [0, 1, 0], false)

expect advice_for(:ran_out(4), :undecided(9), :ran_out(4)) == :undecided
expect advice_for(:impossible, :ran_out(4), :impossible) == :ran_out
expect advice_for(:impossible, :impossible, :impossible) == :all_impossible

test "a hint is undecided, or has run out, only if a search was, whichever color that is" {
  findings: List<Finding> = [:impossible, :ran_out(4), :undecided(9)]
  for red in 0..3 {
    for yellow in 0..3 {
      for blue in 0..3 {
        expected = [Advice.all_impossible, :ran_out, :undecided][max(red, max(yellow, blue))]
        expect advice_for(findings[red], findings[yellow], findings[blue]) == expected
      }
    }
  }
}
