test "a forecaster can fall back from one baseline on the other" {
  figures = [0, 1].map(period => Figure { period, published: Moment.epoch(), value: F64(period) })
  plan = Plan { origins: [Origin { at: Moment.epoch(), period: 1 }], horizons: [1] }
  var trial = Bench([Series("sales", figures)], plan)
  for season in [2, 3] {
    trial.run("season {season}", request => {
      seasonal = last_season(request, season)
      if seasonal.is_empty() { last_value(request) } else { seasonal }
    })
  }

  expect trial.targets[0].answers
    == [1.0, 0.0, 1.0].map(value => Answer.given(Forecast { horizon: 1, value }))
}
