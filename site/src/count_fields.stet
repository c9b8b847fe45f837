// The three numbers of a count, as a form takes them.
import calls
import ../../share/votes { Count, Hands }
import ./layout { Field }

// `count` is what the fields begin with.
pub view CountFields(count: Count? = none) {
  <div class="hands">
    <Field label="For" name="in_favour" inputmode="numeric" value={count?.in_favour} autofocus/>
    <Field label="Against" name="against" inputmode="numeric" value={count?.against}/>
    <Field label="Abstaining" name="abstaining" inputmode="numeric" value={count?.abstaining}/>
  </div>
}

pub fn count_of(in_favour: Hands?, against: Hands?, abstaining: Hands?) -> Count? {
  match (in_favour, against, abstaining) {
    (some(ayes), some(noes), some(rest)) => Count {
      in_favour: ayes,
      against: noes,
      abstaining: rest,
    }
    (none, none, none) => none
    else => fail calls.invalid("Give all three numbers, or leave them all blank.")
  }
}
