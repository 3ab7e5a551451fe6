import ./samples { sample_entry }

const original = sample_entry(1)
const intact = Answer.intact(original)

fn verdict_of(answers: [Answer; member_count]) -> Verdict {
  Poll { label: original.label(), answers }.verdict()
}

test verdict_of {
  [:damaged, :lacks, :lacks]     => :discard
  [:lacks, intact, :lacks]       => :discard
  [:lacks, :silent, :lacks]      => :discard
  [:damaged, intact, :lacks]     => :repair(:b, original)
  [:damaged, :silent, intact]    => :repair(:c, original)
  [:lacks, intact, intact]       => :keep
  [:damaged, :damaged, :lacks]   => :blocked
  [:damaged, :damaged, :damaged] => :blocked
  [:damaged, :lacks, :silent]    => :undecided
  [:damaged, :damaged, :silent]  => :undecided
  [:lacks, intact, :silent]      => :undecided
  [:damaged, :lacks, :unknown]   => :blocked
  [:damaged, :unknown, :unknown] => :blocked
  [:damaged, intact, :unknown]   => :repair(:b, original)
  [:damaged, :silent, :unknown]  => :undecided
  [:lacks, intact, :unknown]     => :undecided
}
