import ./samples { named }

expect named("Île Coral").matches(named(" île CORAL "))
expect not named("Coral Isle").matches(named("Coral Isles"))
expect "{named(" Coral ")}" == " Coral "
expect Name.read(" ") is none and Name.read("é".repeat(101)) is none
expect Name.read("é".repeat(100)) is not none
