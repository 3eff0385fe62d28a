# Students Through a Curriculum

A library for Go that moves invented students through prerequisites, full classes and failed courses, term by term, and shows which scheduling decisions delay graduation most.
