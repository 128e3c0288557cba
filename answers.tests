pub fn holds_nothing(take answers: CheckAnswers<Text, Int>) -> Bool {
  answers.newest.item.is_empty()
    and answers.older.take_due(MonotonicTime.distant_future()).is_empty()
}
