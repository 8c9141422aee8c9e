// Every tale asks the same three questions, in its own words, and each has three answers. A hope is
// one of those nine answers.
import json { Json }

// Where does the young one end up, what becomes of the place, and what are the old pair to each
// other?
pub type Question = road | place | heart

pub table Hope | question: Question {
  leaves       | :road
  stays        | :road
  returns      | :road
  kept         | :place
  sold         | :place
  shared       | :place
  love         | :heart
  friendship   | :heart
  farewell     | :heart
}

Hope is Json

pub fn Question.answers(self) -> List<Hope> { Hope.all.filter(hope => hope.question == self) }
