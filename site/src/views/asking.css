fieldset { display: grid; gap: 0.3rem; min-width: 0; margin: 0; padding: 0; border: 0; }
legend { margin-bottom: 0.3rem; font-size: inherit; font-weight: 500; }
label { font-weight: 400; }
.nested { margin-inline-start: 1.5rem; }
.timing { display: flex; flex-wrap: wrap; align-items: center; gap: 0.5rem 1rem; }
select { width: auto; }
