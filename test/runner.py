"""Finds a script's tests, so that they needn't be listed."""


def run_tests(names):
    """Calls each function in `names` whose name begins with test_, in the order of their definitions."""
    tests = [test for name, test in names.items() if name.startswith("test_")]
    assert tests, "the script has no tests"
    for test in tests:
        test()
