name,email,role
Lee,lee@example.com,lead
Ann,ann@example.com,operator
Bo,bo@example.com,operator
