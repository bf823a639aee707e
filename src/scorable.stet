// What scoring needs to know of a target or a total, so that both are scored by the same code.
import ./forecast { Answer, Estimate }
import ./measure { Measure }
import ./targets { Outcome, Target }
import ./totals { Total }

internal trait Scorable: Copy + Owned {
  outcome(self) -> Outcome<F64> uses nothing
  scale(self) -> Measure uses nothing
  method_count(self) -> Size uses nothing

  // Returns none if there's no such method.
  answer(self, method: Int) -> Answer<Estimate>? uses nothing
}

internal fn Scorable.has_truth(self) -> Bool { @outcome() is :truth(_) }

// The claims about scores see a target through these functions too, so each has its own claim.
Target is Scorable {
  fn outcome(self) -> Outcome<F64> {
    claim match result {
      :truth(value) => @outcome is :truth(figure) and identical(value, figure.value)
      :already_known => @outcome is :already_known
      :no_truth => @outcome is :no_truth
    }

    match @outcome {
      :truth(figure) => :truth(figure.value)
      :already_known => :already_known
      :no_truth => :no_truth
    }
  }

  fn scale(self) -> Measure {
    claim identical(result, @scale)

    @scale
  }

  fn method_count(self) -> Size {
    claim result == @answers.size

    @answers.size
  }

  fn answer(self, method: Int) -> Answer<Estimate>? {
    claim match result {
      some(:given(estimate)) => @answers.get(method) is some(:given(forecast))
        and identical(estimate.value, forecast.value)
        and identical(estimate.range, forecast.range)
      some(:missing) => @answers.get(method) is some(:missing)
      some(:invalid) => @answers.get(method) is some(:invalid)
      none => @answers.get(method) is none
    }

    answer: Answer<Estimate> = match try @answers.get(method) {
      :given(forecast) => :given(Estimate { value: forecast.value, range: forecast.range })
      :missing => :missing
      :invalid => :invalid
    }

    answer
  }
}

Total is Scorable {
  fn outcome(self) -> Outcome<F64> {
    claim identical(result, @outcome)

    @outcome
  }

  fn scale(self) -> Measure {
    claim identical(result, @scale)

    @scale
  }

  fn method_count(self) -> Size {
    claim result == @answers.size

    @answers.size
  }

  fn answer(self, method: Int) -> Answer<Estimate>? {
    claim identical(result, @answers.get(method))

    @answers.get(method)
  }
}
