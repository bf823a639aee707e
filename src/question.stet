// A question is a target or a total. Callers see those as two types, but a bench keeps both in the
// same way, so the code and the claims for that are written once, for any Question.
import ./forecast { Answer, Estimate, Forecast, Horizon, Origin, Reply, Request, is_answer_to }
import ./plan { Plan }
import ./series { Series }
import ./span { Span }
import ./sums { is_total_answer_to }
import ./targets { Target, is_target_settled }
import ./totals { Total, is_total_settled }

internal trait Question: Copy + Owned {
  type Ahead: Plain + Key   // How far ahead it looks, which is a Horizon or a Span.
  type Given: Copy + Owned  // What a usable answer to it holds.

  // Returns the plan's horizons, or its spans.
  listed_in(plan: Plan) -> [Self.Ahead] uses nothing

  series(self) -> Size uses nothing
  origin(self) -> Origin uses nothing
  ahead(self) -> Self.Ahead uses nothing
  add_answer(edit self, take answer: Answer<Self.Given>) uses nothing

  spec is_settled(self, series: Series, plan: Plan) -> Bool
  spec answers(self) -> [Answer<Self.Given>]
  spec only_differs_in_answers(self, other: Self) -> Bool

  // Whether the request asks about this horizon or span, and this is the reply's answer to it.
  spec is_asked_and_answered(
    ahead: Self.Ahead,
    request: Request,
    reply: Reply,
    answer: Answer<Self.Given>,
  ) -> Bool
}

// The claims see a question through these functions too, so each has its own claim.
Target is Question {
  Ahead = Horizon
  Given = Forecast

  fn listed_in(plan: Plan) -> [Horizon] {
    claim identical(result, plan.horizons)

    plan.horizons
  }

  fn series(self) -> Size {
    claim result == @series

    @series
  }

  fn origin(self) -> Origin {
    claim result == @origin

    @origin
  }

  fn ahead(self) -> Horizon {
    claim result == @horizon

    @horizon
  }

  fn add_answer(edit self, take answer: Answer<Forecast>) { @answers.push(answer) }

  spec fn is_settled(self, series: Series, plan: Plan) -> Bool {
    is_target_settled(self, series, plan)
  }

  spec fn answers(self) -> [Answer<Forecast>] { @answers }

  spec fn only_differs_in_answers(self, other: Target) -> Bool {
    identical(self, Target { ..other, answers: @answers })
  }

  spec fn is_asked_and_answered(
    horizon: Horizon,
    request: Request,
    reply: Reply,
    answer: Answer<Forecast>,
  ) -> Bool {
    request.horizons.has(horizon) and is_answer_to(answer, horizon, reply.forecasts)
  }
}

Total is Question {
  Ahead = Span
  Given = Estimate

  fn listed_in(plan: Plan) -> [Span] {
    claim identical(result, plan.spans)

    plan.spans
  }

  fn series(self) -> Size {
    claim result == @series

    @series
  }

  fn origin(self) -> Origin {
    claim result == @origin

    @origin
  }

  fn ahead(self) -> Span {
    claim result == @span

    @span
  }

  fn add_answer(edit self, take answer: Answer<Estimate>) { @answers.push(answer) }

  spec fn is_settled(self, series: Series, plan: Plan) -> Bool {
    is_total_settled(self, series, plan)
  }

  spec fn answers(self) -> [Answer<Estimate>] { @answers }

  spec fn only_differs_in_answers(self, other: Total) -> Bool {
    identical(self, Total { ..other, answers: @answers })
  }

  spec fn is_asked_and_answered(
    span: Span,
    request: Request,
    reply: Reply,
    answer: Answer<Estimate>,
  ) -> Bool {
    request.spans.has(span) and is_total_answer_to(answer, span, reply)
  }
}
