// The order that a bench keeps its questions in: by series, then origin, then horizon or span.
import ./forecast { Answer }
import ./plan { Plan }
import ./question { Question }

// One method's answers. There's a row for each series, which is in the order of its questions.
internal type Rows<Given> = List<List<Answer<Given>>>

// Adds each answer to the question that's in its place.
internal fn file_answers<Q: Question>(edit questions: [Q], rows: Rows<Q.Given>, plan: Plan) {
  claim have_one_more_answer(questions, old questions)
  claim every at, question in questions {
    rows.get(question.series())?.get(at - question.series() * per_series<Q>(plan)) is some(answer)
      and identical(question.answers()[question.answers().size - 1], answer)
  }

  row_size = plan.origins.size * Q.listed_in(plan).size
  for at, edit question in questions {
    question.add_answer(rows[question.series()][at - question.series() * row_size])
  }
}

// One series' questions are all together, so this needn't search for them.
internal fn of_series<Q: Question>(
  questions: [Q],
  index: Size,
  series_count: Size,
  plan: Plan,
) -> [Q] {
  from questions

  proved require is_laid_out(questions, series_count, plan) and index < series_count

  claim identical(result, questions.filter(question => question.series() == index))

  proof chunk_is_series(questions, series_count, plan, index)
  questions.chunk(index, plan.origins.size * Q.listed_in(plan).size)
}

proof fn chunk_is_series<Q: Question>(questions: [Q], series_count: Int, plan: Plan, index: Int) {
  require is_laid_out(questions, series_count, plan), 0 <= index < series_count

  spec start = index * per_series<Q>(plan)
  spec end = start + per_series<Q>(plan)

  claim 0 <= start <= end <= questions.size
  claim identical(questions[start..end], questions.filter(question => question.series() == index))

  // The filter keeps all of this chunk, and nothing on either side of it.
  prove every at, question in questions { (question.series() == index) == (start <= at < end) }
  filter_none(questions[..start], question => question.series() == index)
  filter_all(questions[start..end], question => question.series() == index)
}

// The claims above, and those about a bench, are written in terms of these definitions.

internal spec fn per_series<Q: Question>(plan: Plan) -> Int {
  plan.origins.size * Q.listed_in(plan).size
}

// There's one question for each series, origin and horizon or span, in that order.
internal spec fn is_laid_out<Q: Question>(questions: [Q], series_count: Int, plan: Plan) -> Bool {
  questions.size == series_count * per_series<Q>(plan) and every at, question in questions {
    place = at - question.series() * per_series<Q>(plan)
    0 <= place < per_series<Q>(plan) and is_at(question, place, plan)
  }
}

// Whether the question belongs at this place among its series' questions.
internal spec fn is_at<Q: Question>(question: Q, place: Int, plan: Plan) -> Bool {
  listed = Q.listed_in(plan)
  not listed.is_empty()
    and plan.origins.get(place / listed.size) == question.origin()
    and listed.get(place % listed.size) == question.ahead()
}

internal spec fn have_answers<Q: Question>(questions: [Q], count: Int) -> Bool {
  every question in questions { question.answers().size == count }
}

// Each has one more answer, and is otherwise the same.
internal spec fn have_one_more_answer<Q: Question>(questions: [Q], before: [Q]) -> Bool {
  questions.size == before.size and every at, question in questions {
    earlier = before[at].answers()
    question.only_differs_in_answers(before[at])
      and question.answers().size == earlier.size + 1
      and identical(question.answers()[..earlier.size], earlier)
  }
}
