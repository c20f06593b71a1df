# viewkeeper

Keeps one joined view of tables that separate sources own and keep changing. SPEC.md has the brief.
