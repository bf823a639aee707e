// Replays history to a forecasting function from successive starting points, using only the figures
// known then, and scores it by horizon against simple baselines.

pub module

import ./src/history
import ./src/series

pub type Figure = history.Figure
pub type History = history.History
pub type Series = series.Series
pub type SeriesError = series.SeriesError
