import ./declaration { Feature }
import ./reason { MissingFeature }

test "the side that receives the acceptance agrees too" {
  ending = converse(Declaration.new([1, 2]), Declaration.new([1]), each(Encoding.all))
  expect ending.proposer.role is :responder
  expect ending.proposer.outcome == :agreed(Terms { version: 1 })
}

test "the side that receives the rejection holds the same failure, whichever sent it" {
  strict = Declaration.new([1], [Feature { name: "tls", is_required: true }])
  plain = Declaration.new([1])
  encoding = each(Encoding.all)
  reason = MissingFeature { name: "tls", lacks: :feature("tls") }
  expect converse(strict, plain, encoding).proposer.outcome
    == :failed(Failure { rejected_by: :initiator, reason: :missing_feature(reason) })
  expect converse(plain, strict, encoding).proposer.outcome
    == :failed(Failure { rejected_by: :responder, reason: :missing_feature(reason) })
}
