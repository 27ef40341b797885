// What a board can't do. test/machine_code.py has to notice these, or it has gone blind.

export fn quotient(a: Int, b: Int) -> Int { a / b }

export fn float_product(a: F64, b: F64) -> F64 { a * b }
